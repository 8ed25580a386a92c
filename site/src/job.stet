// The screen for a job: the bog and the yard, with the odds beside them.
import ./game
import ./panels/controls { Controls }
import ./panels/help { Primer }
import ./panels/prompt { Prompt }
import ./panels/receipt { Receipt }
import ./panels/story { Story }
import ./panels/yard { Yard }
import ./playback
import ./rules/jobs
import ./rules/season { Season }
import ./scene/scene { Scene }
import ./words { money }

pub view JobScreen(shown: Season) {
  // On a small screen, the button that starts a pull or a job may be well below the bog.
  task bring_bog_into_view {
    restart on playback.is_pulling

    if playback.is_pulling or shown.last_pull is none { Window.scroll_into_view("bog") }
  }

  // With one chain, a phone has room for everything from the bog down to Pull.
  task bring_pull_into_view {
    restart on game.position

    is_phone = Window.matches_media("(max-width: 700px)")
    if is_phone and shown.allows(:pull) and not shown.rescue.procession.has_several_chains() {
      Window.scroll_into_view("pull")
      Window.scroll_into_view("bog")
    }
  }

  <main class="job">
    <div class="field">
      <Scene shown={shown}/>
      <Prompt shown={shown}/>
      <Yard shown={shown}/>
    </div>
    <div class="desk">
      <section class="panel brief">
        <p class="eyebrow">
          "Job {shown.job_number()} of {jobs.all.size} · pays {money(shown.rescue.job.fee)}"
        </p>
        <h2>{shown.rescue.job.title}</h2>
        <p class="story">{shown.rescue.job.story}</p>
      </section>
      if shown.stage == :working { <Controls shown={shown}/> } else { <Receipt shown={shown}/> }
      if game.report is some(report) { <Story report={report}/> } else { <Primer/> }
    </div>
  </main>
}
