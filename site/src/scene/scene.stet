// The picture of the job in hand.
import ../rules/rescue { Rescue }
import ./backdrop { Backdrop, Veil }
import ./convoy { Convoy, Preview }
import ./land { Land }
import ./layout
import ./offers { Offers }
import ./tags { Tags }

pub view Scene(rescue: Rescue) {
  <section class="scene {rescue.job.weather.name}" aria-label="The bog">
    <svg viewBox="0 0 {layout.width} {layout.height}" aria-hidden="true">
      <Backdrop/>
      <Land terrain={rescue.terrain}/>
      <Convoy procession={rescue.procession}/>
      <Preview procession={rescue.procession}/>
      <Veil weather={rescue.job.weather}/>
    </svg>
    <Tags rescue={rescue}/>
    <Offers rescue={rescue}/>
  </section>
}
