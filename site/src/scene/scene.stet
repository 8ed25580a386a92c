// The picture of the job in hand.
import ../parking
import ../rules/season { Season }
import ./backdrop { Backdrop, Veil }
import ./banner { Banner }
import ./convoy { Convoy, Preview }
import ./land { Land }
import ./layout
import ./offers { Offers }
import ./tags { Tags }

pub view Scene(shown: Season) {
  rescue = shown.rescue

  <section
    id="bog"
    class="scene {rescue.job.weather.name}"
    class.abandoned={shown.stage == :abandoned}
    aria-label="The bog"
  >
    <svg viewBox="0 0 {layout.width} {layout.height}" aria-hidden="true">
      <Backdrop/>
      <Land terrain={rescue.terrain}/>
      <Convoy procession={rescue.procession}/>
      <Preview procession={rescue.procession}/>
      <Veil weather={rescue.job.weather}/>
    </svg>
    if shown.stage is :at_dealer | :working {
      <Tags rescue={rescue}/>
      // Each step gets new buttons, so that the one that has the focus or the pointer hears of it.
      <Offers key={parking.step} rescue={rescue}/>
    }
    <Banner shown={shown}/>
  </section>
}
