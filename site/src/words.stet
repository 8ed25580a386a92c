// How the page names things.
import ./rules/machines { Fitting, Kind, Machine }

pub table title(kind: Kind) -> Str {
  :truck           => "Truck"
  :quad            => "Quad"
  :pickup          => "Pickup"
  :winch           => "Winch"
  :tractor         => "Tractor"
  :digger          => "Digger"
  :bulldozer       => "Bulldozer"
  :hired_tractor   => "Hired tractor"
  :hired_bulldozer => "Hired bulldozer"
  :hired_tank      => "Hired tank"
}

pub fn name(kind: Kind) -> Text { title(kind).lower_ascii() }

pub table fitting_title(fitting: Fitting) -> Str {
  :big_engine  => "Big engine"
  :wide_tracks => "Wide tracks"
  :cable_drum  => "Cable drum"
  :towing_eye  => "Towing eye"
}

// A fitting's name as it goes in a sentence.
pub fn a_fitting(fitting: Fitting) -> Text {
  article = if fitting == :wide_tracks { "" } else { "a " }
  "{article}{fitting_title(fitting).lower_ascii()}"
}

pub fn lines(count: Int) -> Text { count.with_noun("line", "lines") }

pub fn money(pounds: Int) -> Text {
  sign = if pounds < 0 { "−" } else { "" }
  "{sign}£{pounds.abs().with_commas()}"
}

expect money(0) == "£0" and money(-1250) == "−£1,250"

// Names some machines in a sentence, and counts those that there are several of.
pub fn roll_call(kinds: [Kind]) -> Text {
  var names = List<Text>()
  for kind in Set.of(kinds) {
    count = kinds.count(other => other == kind)
    names.push(if count == 1 { "the {name(kind)}" } else { "{count} {name(kind)}s" })
  }

  last = names.pop() else return "nothing"
  if names.is_empty() { last } else { "{names.join(", ")} and {last}" }
}

expect roll_call([:quad]) == "the quad"

expect roll_call([:quad, :hired_tank, :winch, :hired_tank])
  == "the quad, 2 hired tanks and the winch"

// A machine's title, with its fitting if it has one.
pub fn full_title(machine: Machine) -> Text {
  fitting = machine.fitting else return title(machine.kind)
  "{title(machine.kind)} with {a_fitting(fitting)}"
}

pub fn particulars(machine: Machine, price: Int) -> Text {
  kind = machine.kind
  gear = if machine.fitting is some(fitting) { "Has {a_fitting(fitting)}. " } else { "" }
  knack = if machine.keeps_line_tight() {
    " Reaches {kind.reach} patches, and loses no pull."
  } else {
    ""
  }

  "{gear}Rolls 1 to {machine.sides()}, for {money(price)} a pull.{knack} Sinks {machine.weight()} deep, "
    + "and then takes {lines(machine.eyes())}. Costs {money(kind.value)} to abandon, before scrap."
}
