// The labels on the vehicles: their dice, what it takes to free them, and how a pull is going.
import icons { Icon }
import ../art/badges { Badge }
import ../art/dice { Die }
import ../game
import ../ids
import ../letters { Letter }
import ../parking
import ../playback
import ../rules/procession { Procession, Vehicle }
import ../rules/pull { Effort }
import ../rules/rescue { Rescue }
import ../words
import ./on_patch { OnPatch }

// These are layers, from the bottom up, and a press goes to the highest that's under it. Each
// <label> hands its press to its own vehicle's button, and does nothing while there's no such button.
pub view Tags(rescue: Rescue) {
  live procession = rescue.procession
  live present = @procession.positions().filter(at => @procession.vehicles[at].state != :gone)

  <NearMisses procession={@procession} present={@present}/>
  <Plots procession={@procession} present={@present}/>
  <LinePickers procession={@procession}/>
  <Badges procession={@procession} present={@present}/>
  <VehicleTags rescue={rescue} present={@present}/>
  <Pins procession={@procession} present={@present}/>
}

// A press that just misses a recall label still recalls its machine.
view NearMisses(procession: Procession, present: [Size]) {
  for at in present {
    vehicle = procession.vehicles[at]
    if not vehicle.is_parked() or playback.is_pulling { continue }
    <OnPatch spot={vehicle.spot}><label class="near-miss" for={ids.recall(at)}></label></OnPatch>
  }
}

// A plot covers its vehicle and does nothing, so that a near miss only counts over bare ground.
view Plots(procession: Procession, present: [Size]) {
  for at in present {
    <OnPatch spot={procession.vehicles[at].spot}><span class="plot"></span></OnPatch>
  }
}

// The whole machine is the button, since a phone's map has no room for another label.
view LinePickers(procession: Procession) {
  for at in parking.lines_offered {
    vehicle = procession.vehicles[at]
    <OnPatch spot={vehicle.spot}>
      <button
        id={ids.line_picker(at)}
        class="plain line-picker"
        aria-label="Move the line of the {words.name(vehicle.kind)} at {vehicle.spot.label()}"
        aria-pressed={parking.is_line_picked(at)}
        title="{words.full_title(vehicle.machine())}: move its line"
        on.click={parking.pick_line(at)}
      ></button>
    </OnPatch>
  }
}

// A screen reader gets the fitting from the vehicle's tag.
view Badges(procession: Procession, present: [Size]) {
  for at in present {
    vehicle = procession.vehicles[at]
    fitting = vehicle.fitting else continue
    <OnPatch spot={vehicle.spot}>
      <label
        class="fitted"
        class.raised={needs_letter(procession, at)}
        for={ids.line_picker(at)}
        data-at={vehicle.spot.label()}
        title={words.fitting_title(fitting)}
        aria-hidden="true"
      >
        <Badge fitting={fitting}/>
      </label>
    </OnPatch>
  }
}

view VehicleTags(rescue: Rescue, present: [Size]) {
  for at in present {
    vehicle = rescue.procession.vehicles[at]
    <OnPatch spot={vehicle.spot}>
      <Tag rescue={rescue} at={at} vehicle={vehicle} has_company={present.size > 1}/>
    </OnPatch>
  }
}

// A letter may lie over its vehicle's hook, and then takes presses for that.
view Pins(procession: Procession, present: [Size]) {
  for at in present {
    if not needs_letter(procession, at) { continue }
    (vehicle, is_on_hook) = (procession.vehicles[at], parking.is_hook(at))
    <OnPatch spot={vehicle.spot}>
      <label
        class="pin"
        class.on-hook={is_on_hook}
        for={if is_on_hook { ids.hook(at) } else { ids.line_picker(at) }}
      >
        <span class="sr-only">{words.title(vehicle.kind)}</span>
        <Letter procession={procession} at={at}/>
      </label>
    </OnPatch>
  }
}

// A vehicle shows its letter while a gauge or an offer does.
fn needs_letter(procession: Procession, at: Size) -> Bool {
  (procession.vehicles[at].is_lead() and procession.has_several_chains())
    or parking.offers.any(offer => offer.about == at and offer.stalls())
}

view Tag(rescue: Rescue, at: Size, vehicle: Vehicle, has_company: Bool) {
  live effort = playback.revealed(at)
  live roll = if @effort is some(effort) and effort.roll > 0 { some(effort.roll) } else { none }

  <div
    class="tag"
    class.has-company={has_company}
    role="group"
    aria-label={describe(rescue, vehicle)}
  >
    if vehicle.tows is not none {
      <label
        for={ids.line_picker(at)}
        class="its-die"
        class.rolled={@roll is not none}
        class.tumbling={playback.is_pulling and vehicle.is_parked()}
      >
        <Die sides={vehicle.machine().sides()} roll={@roll}/>
      </label>
    }
    if @effort is some(effort) {
      <span class="outcome" class.stalled={not effort.is_free}>{outcome(vehicle, effort)}</span>
    } else if vehicle.is_stuck() {
      <label for={ids.line_picker(at)} class="need" class.movable={parking.lines_offered.has(at)}>
        <span><span class="word">"needs "</span>"{vehicle.depth()}"</span>
        for eye in 0..rescue.spare_eyes(at) {
          <i class="eye" role="img" aria-label="Room for a line"><Icon name={icons.link}/></i>
        }
      </label>
    } else if not playback.is_pulling {
      <button
        id={ids.recall(at)}
        class="plain recall"
        aria-label="Recall from {vehicle.spot.label()}"
        on.click={game.play(:recall(at))}
      >
        "recall"
      </button>
    }
  </div>
}

fn outcome(vehicle: Vehicle, effort: Effort) -> Text {
  if effort.sent_to is none {
    "{effort.received} of {vehicle.depth()}"
  } else {
    "pulls {effort.sent}"
  }
}

fn describe(rescue: Rescue, vehicle: Vehicle) -> Text {
  place = "{words.full_title(vehicle.machine())} at {vehicle.spot.label()}"
  towed = rescue.procession.vehicles[vehicle.tows else return place]
  "{place}, towing the {words.name(towed.kind)} at {towed.spot.label()}"
}
