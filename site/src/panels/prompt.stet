// The line under the picture, which says what to do next.
import ../parking
import ../playback
import ../rules/machines { Machine, long_line_slack }
import ../rules/season { Season }
import ../words

pub view Prompt(shown: Season) {
  <div class="prompt">
    <div>
      <p role="status">{advice(shown)}</p>
      if not parking.is_choosing and can_move_a_line() {
        <small>"To move a sunk machine's line, pick one whose label is outlined."</small>
      }
    </div>
    if parking.is_choosing {
      <button class="small" on.click={parking.cancel()}>"Cancel"</button>
    }
    if playback.is_pulling {
      <button class="small" on.click={playback.end()}>"Skip"</button>
    }
  </div>
}

fn can_move_a_line() -> Bool { not parking.lines_offered.is_empty() }

fn advice(shown: Season) -> Text {
  match parking.step {
    :idle => next_step(shown)
    :ground(kind) => how_to_park(shown.yard.machine(kind))
    :hook(kind, _) => "What should the {words.name(kind)} be hooked to?"
    :hook_for_line(machine) => {
      name = words.name(shown.rescue.procession.vehicles[machine].kind)
      "Where should the {name}'s line go? Moving it is free."
    }
  }
}

fn how_to_park(machine: Machine) -> Text {
  line = if machine.keeps_line_tight() {
    "Its line never loses pull."
  } else {
    "A long line loses {long_line_slack} pull."
  }

  "Park the {words.name(machine.kind)}. If it fails on soft ground, it sinks. {line}"
}

fn next_step(shown: Season) -> Text {
  if playback.is_pulling { return "Heave…" }
  if shown.stage == :cleared { return "Everything is out of the bog." }
  if shown.stage == :abandoned { return "You walk home. Behind you, something goes “glop”." }
  kinds = machines.fleet + machines.for_hire
  can_send = kinds.any(kind => not shown.placements(kind).is_empty())
  if shown.allows(:pull) and shown.rescue.is_hopeless() {
    remedy = if can_send {
      "Send another machine."
    } else {
      "Try a bigger die, or pull to sink them into a longer chain."
    }

    return "Even perfect rolls would fall short. {remedy}"
  }

  if not can_send and not shown.allows(:pull) and can_move_a_line() {
    return "There's no ground left in reach. Try moving a line to make room, or walk away."
  }

  suggestion(can_send, shown.allows(:pull), shown.sunk().is_empty())
}

table suggestion(can_send: Bool, can_pull: Bool, is_only_truck_stuck: Bool) -> Str {
  true  | false | true  => "Your truck is stuck. Pick a machine below to pull it out."
  true  | false | false => "Send another! Hook it to a sunk machine, which will pull too once it's free."
  true  | true  | _     => "There's room for another line. Send one more machine, or pull."
  false | true  | _     => "There's no room for another line. Pull when you dare."
  false | false | _     => "There's no ground left in reach. It's time to walk away."
}
