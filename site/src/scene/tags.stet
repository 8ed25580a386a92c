// The labels on the vehicles: their dice, and what it takes to free them.
import icons { Icon }
import ../art/dice { Die }
import ../game
import ../rules/procession { Vehicle }
import ../rules/rescue { Rescue }
import ../words
import ./layout

pub view Tags(rescue: Rescue) {
  for at, vehicle in rescue.procession.vehicles key at {
    if vehicle.state == :gone { continue }
    <div
      class="tag"
      role="group"
      aria-label={describe(rescue, vehicle)}
      style.left="{layout.left(vehicle.spot)}%"
      style.top="{layout.top(vehicle.spot)}%"
    >
      if vehicle.tows is not none {
        <span class="its-die"><Die sides={vehicle.kind.sides}/></span>
      }
      if vehicle.is_stuck() {
        <span class="need">
          "needs {vehicle.depth()}"
          for eye in 0..rescue.spare_eyes(at) {
            <i class="eye" role="img" aria-label="Free towing eye"></i>
          }
        </span>
      } else {
        <button
          class="plain recall"
          aria-label="Recall from {vehicle.spot.label()}"
          on.click={game.play(:recall(at))}
        >
          <Icon name={icons.undo_2}/>"recall"
        </button>
      }
    </div>
  }
}

fn describe(rescue: Rescue, vehicle: Vehicle) -> Text {
  place = "{words.title(vehicle.kind)} at {vehicle.spot.label()}"
  towed = rescue.procession.vehicles[vehicle.tows else return place]
  "{place}, towing the {words.name(towed.kind)} at {towed.spot.label()}"
}
