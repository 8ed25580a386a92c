// The picture of the job in hand.
import ../rules/rescue { Rescue }
import ./backdrop { Backdrop, Veil }
import ./land { Land }
import ./layout

pub view Scene(rescue: Rescue) {
  <section class="scene {rescue.job.weather.name}" aria-label="The bog">
    <svg viewBox="0 0 {layout.width} {layout.height}" aria-hidden="true">
      <Backdrop/>
      <Land terrain={rescue.terrain}/>
      <Veil weather={rescue.job.weather}/>
    </svg>
  </section>
}
