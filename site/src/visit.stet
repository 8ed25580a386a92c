// The screen for a visit to the dealer, with the job that comes next.
import ./game
import ./panels/stock { Stock }
import ./panels/unsaved { NotSaved }
import ./rules/jobs { Weather }
import ./rules/season { Season }
import ./scene/scene { Scene }
import ./words { money }

pub view Visit(shown: Season) {
  <main class="visit">
    <hgroup>
      <h2 tabindex="-1" autofocus>"The dealer"</h2>
      <p>"“Lost something? They all do.” Until you leave, you can take back whatever you buy."</p>
    </hgroup>
    <NextJob shown={shown}/>
    <Stock shown={shown}/>
    <div class="panel till">
      <p role="status">
        <span>"Purchases " <b>{money(shown.account.purchases())}</b></span>
        <NotSaved/>
        <span>" Profit " <b class.loss={shown.profit() < 0}>{money(shown.profit())}</b></span>
      </p>
      <button class="plain lever" on.click={game.play(:start_job)}>
        "Start job {shown.job_number()}"
      </button>
    </div>
  </main>
}

table forecast(weather: Weather) -> Str {
  :morning => "Fine morning"
  :noon    => "Midday sun"
  :mist    => "Mist"
  :rain    => "Rain"
  :dusk    => "Clear dusk"
}

view NextJob(shown: Season) {
  job = shown.rescue.job

  <section class="next" aria-label="The next job">
    <Scene shown={shown}/>
    <div class="panel">
      <p class="eyebrow">"Next: job {shown.job_number()} of {jobs.all.size}"</p>
      <h3>{job.title}</h3>
      <dl>
        <dt>"Fee"</dt><dd>{money(job.fee)}</dd>
        <dt>"Weather"</dt><dd>"{forecast(job.weather)}, settles {job.settling} a pull"</dd>
        <dt>"Truck"</dt>
        <dd>"Needs {job.depth}, room for {words.lines(job.eyes)}"</dd>
      </dl>
    </div>
  </section>
}
