// The labels on the vehicles: their dice, what it takes to free them, and how a pull is going.
import icons { Icon }
import ../art/badges { Badge }
import ../art/dice { Die }
import ../game
import ../letters { Letter }
import ../parking
import ../playback
import ../rules/ground { Spot }
import ../rules/machines { Fitting }
import ../rules/procession { Vehicle }
import ../rules/pull { Effort }
import ../rules/rescue { Rescue }
import ../words
import ./layout

// A press goes to the last of these that's under it, so near misses come first, then the vehicles'
// plots, and then what's drawn over them. Each <label> hands its press to its own vehicle's button,
// and does nothing while there's no such button.
pub view Tags(rescue: Rescue) {
  // Without a box of their own, these restyle the whole bog whenever they come and go.
  <div>
    for at, vehicle in rescue.procession.vehicles key at {
      if not vehicle.is_parked() or playback.is_pulling { continue }
      <label
        class="near-miss"
        for="recall-{at}"
        style.left="{layout.left(vehicle.spot)}%"
        style.top="{layout.top(vehicle.spot)}%"
      ></label>
    }
    for at, vehicle in rescue.procession.vehicles key at {
      if vehicle.state == :gone { continue }
      <span
        class="plot"
        style.left="{layout.left(vehicle.spot)}%"
        style.top="{layout.top(vehicle.spot)}%"
      ></span>
    }
    for at in parking.lines_offered {
      <LinePicker at={at} vehicle={rescue.procession.vehicles[at]}/>
    }
  </div>
  for at, vehicle in rescue.procession.vehicles key at {
    if vehicle.state != :gone and vehicle.fitting is some(fitting) {
      <Fitted
        at={at}
        spot={vehicle.spot}
        fitting={fitting}
        is_over_letter={needs_letter(rescue, at)}
      />
    }
  }
  for at, vehicle in rescue.procession.vehicles key at {
    if vehicle.state != :gone { <Tag rescue={rescue} at={at} vehicle={vehicle}/> }
  }
  for at, vehicle in rescue.procession.vehicles key at {
    if not needs_letter(rescue, at) { continue }
    <label
      class="pin"
      for={if parking.is_hook(at) { "hook-{at}" } else { "line-{at}" }}
      style.left="{layout.left(vehicle.spot)}%"
      style.top="{layout.top(vehicle.spot)}%"
    >
      <span class="sr-only">{words.title(vehicle.kind)}</span>
      <Letter procession={rescue.procession} at={at}/>
    </label>
  }
}

// A screen reader gets the fitting from the vehicle's tag.
view Fitted(at: Size, spot: Spot, fitting: Fitting, is_over_letter: Bool) {
  <label
    class="fitted"
    class.raised={is_over_letter}
    for="line-{at}"
    data-at={spot.label()}
    title={words.fitting_title(fitting)}
    aria-hidden="true"
    style.left="{layout.left(spot)}%"
    style.top="{layout.top(spot)}%"
  >
    <Badge fitting={fitting}/>
  </label>
}

// The whole machine is the button, since a phone's map has no room for another label.
view LinePicker(at: Size, vehicle: Vehicle) {
  <button
    id="line-{at}"
    class="plain line-picker"
    aria-label="Move the line of the {words.name(vehicle.kind)} at {vehicle.spot.label()}"
    aria-pressed={parking.is_line_picked(at)}
    title="{words.full_title(vehicle.machine())}: move its line"
    style.left="{layout.left(vehicle.spot)}%"
    style.top="{layout.top(vehicle.spot)}%"
    on.click={parking.pick_line(at)}
  ></button>
}

// A vehicle shows its letter while a gauge or an offer does.
fn needs_letter(rescue: Rescue, at: Size) -> Bool {
  (rescue.procession.vehicles[at].is_lead() and rescue.procession.has_several_chains())
    or parking.offers.any(offer => offer.about == at and offer.stalls())
}

view Tag(rescue: Rescue, at: Size, vehicle: Vehicle) {
  live effort = playback.revealed(at)
  live roll = if @effort is some(effort) and effort.roll > 0 { some(effort.roll) } else { none }

  <div
    class="tag"
    role="group"
    aria-label={describe(rescue, vehicle)}
    style.left="{layout.left(vehicle.spot)}%"
    style.top="{layout.top(vehicle.spot)}%"
  >
    if vehicle.tows is not none {
      <label
        for="line-{at}"
        class="its-die"
        class.rolled={@roll is not none}
        class.tumbling={playback.is_pulling and vehicle.is_parked()}
      >
        <Die sides={vehicle.machine().sides()} roll={@roll}/>
      </label>
    }
    if @effort is some(effort) {
      <span class="outcome" class.stalled={not effort.is_free}>{outcome(vehicle, effort)}</span>
    } else if vehicle.is_stuck() {
      <label for="line-{at}" class="need" class.movable={parking.lines_offered.has(at)}>
        <span><span class="word">"needs "</span>"{vehicle.depth()}"</span>
        for eye in 0..rescue.spare_eyes(at) {
          <i class="eye" role="img" aria-label="Room for a line"><Icon name={icons.link}/></i>
        }
      </label>
    } else if not playback.is_pulling {
      <button
        id="recall-{at}"
        class="plain recall"
        aria-label="Recall from {vehicle.spot.label()}"
        on.click={game.play(:recall(at))}
      >
        "recall"
      </button>
    }
  </div>
}

fn outcome(vehicle: Vehicle, effort: Effort) -> Text {
  if effort.sent_to is none {
    "{effort.received} of {vehicle.depth()}"
  } else {
    "pulls {effort.sent}"
  }
}

fn describe(rescue: Rescue, vehicle: Vehicle) -> Text {
  place = "{words.full_title(vehicle.machine())} at {vehicle.spot.label()}"
  towed = rescue.procession.vehicles[vehicle.tows else return place]
  "{place}, towing the {words.name(towed.kind)} at {towed.spot.label()}"
}
