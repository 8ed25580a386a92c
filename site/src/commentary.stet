// The story of a pull, in words.
import ./rules/machines { Kind }
import ./rules/procession { Vehicle }
import ./rules/pull { Effort }
import ./rules/season { Report }
import ./words

pub fn for_turn(vehicle: Vehicle, effort: Effort) -> Text {
  subject = "The {words.name(vehicle.kind)}"
  if vehicle.is_parked() { return "{subject} {haul(vehicle, effort)}." }
  tug = "{subject} needs {vehicle.depth()} and gets {effort.received}."
  if not effort.is_free { return "{tug} It stays stuck." }
  if vehicle.is_lead() { return "{tug} It's out!" }
  "{tug} Free with {effort.received - vehicle.depth()} to spare, it {haul(vehicle, effort)}."
}

fn haul(vehicle: Vehicle, effort: Effort) -> Text {
  rolls = "rolls {effort.roll}"
  if vehicle.slack > 0 { return "{rolls} and pulls {effort.sent} on its long line" }
  if effort.sent == effort.roll { rolls } else { "{rolls} and pulls {effort.sent}" }
}

// What became of the machines.
pub fn aftermath(report: Report) -> Text {
  out = those(report, (was, now) => was.state != :gone and now.state == :gone)
  sunk = those(report, (was, now) => was.is_parked() and now.is_stuck())
  held = those(report, (was, now) => was.is_stuck() and now.is_stuck())
  spared = those(report, (_, now) => now.is_parked())

  var sentences = List<Text>()
  if not out.is_empty() { sentences.push("You drive off with {words.roll_call(out)}.") }
  if not sunk.is_empty() { sentences.push("The bog takes {words.roll_call(sunk)}.") }
  if not held.is_empty() { sentences.push("Still in the mud: {words.roll_call(held)}.") }
  if not spared.is_empty() {
    sentences.push("Firm ground saved {words.roll_call(spared)}, but now it's soft.")
  }

  sentences.join(" ")
}

fn those(report: Report, changed: fn(Vehicle, Vehicle) -> Bool) -> List<Kind> {
  (before, after) = (report.before.vehicles, report.after.vehicles)
  report.before.positions().filter(at => changed(before[at], after[at])).map(at => before[at].kind)
}
