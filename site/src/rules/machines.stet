// The kinds of vehicle, and what each is good for.
import json { Json }

// These are the figures with no fitting. A `Machine` has them as they're fitted.
// - `sides` is the die that it rolls. The truck never tows anything, so it has none.
// - `weight` is how deep it sinks when it fails.
// - `eyes` is how many lines can be hooked to it once it's stuck. Each job sets the truck's.
// - `reach` is its longest line, in patches of ground.
// - `rate` is what it costs for one pull, and `value` is what it costs to lose, in pounds.
pub table Kind    | sides: u8 | weight: u8 | eyes: Int | reach: Int | rate: Int | value: Int {
  truck           | 0         | 1          | 0         | 0          | 0         | 0
  quad            | 4         | 1          | 1         | 2          | 10        | 150
  pickup          | 6         | 2          | 1         | 2          | 20        | 250
  winch           | 6         | 2          | 1         | 3          | 30        | 400
  tractor         | 8         | 3          | 1         | 2          | 40        | 500
  digger          | 10        | 4          | 2         | 2          | 60        | 700
  bulldozer       | 12        | 5          | 2         | 2          | 80        | 1000
  hired_tractor   | 8         | 3          | 1         | 2          | 120       | 500
  hired_bulldozer | 12        | 5          | 2         | 2          | 240       | 1000
  hired_tank      | 20        | 9          | 2         | 2          | 500       | 2000
}

pub Kind is Json

// The machines that you own when a season starts.
pub const fleet: List<Kind> = [:quad, :pickup, :winch, :tractor, :digger, :bulldozer]

// The hire firm never runs out of these.
pub const for_hire: List<Kind> = [:hired_tractor, :hired_bulldozer, :hired_tank]

// The pull that a long line loses.
pub const long_line_slack: u8 = 2

pub fn Kind.is_hired(self) -> Bool {
  claim result == (self is :hired_tractor | :hired_bulldozer | :hired_tank)
  claim result == (self != :truck and not fleet.has(self))

  for_hire.has(self)
}

// The hire firm can smell desperation, and adds half its rate for each pull of a job.
pub fn Kind.price(self, pulls_so_far: Int) -> Int {
  claim 2 * result == @rate * if @is_hired() { 2 + pulls_so_far } else { 2 }

  if @is_hired() { @rate + @rate * pulls_so_far / 2 } else { @rate }
}

pub type Fitting = big_engine | wide_tracks | cable_drum | towing_eye
pub Fitting is Json

pub data Machine { kind: Kind, fitting: Fitting? = none }

pub fn Machine.sides(self) -> u8 {
  claim result == @kind.sides + 2 * Int(@fitting == :big_engine)

  if @fitting == :big_engine { @kind.sides + 2 } else { @kind.sides }
}

pub fn Machine.weight(self) -> u8 {
  claim if @fitting == :wide_tracks {
    2 * result == @kind.weight or 2 * result == @kind.weight + 1
  } else {
    result == @kind.weight
  }

  if @fitting == :wide_tracks { (@kind.weight + 1) / 2 } else { @kind.weight }
}

pub fn Machine.eyes(self) -> Int {
  claim result == @kind.eyes + Int(@fitting == :towing_eye)

  if @fitting == :towing_eye { @kind.eyes + 1 } else { @kind.eyes }
}

// A winch or a cable drum keeps any line tight.
pub fn Machine.keeps_line_tight(self) -> Bool { @kind == :winch or @fitting == :cable_drum }

// The pull that's lost in a line of this length.
pub fn Machine.slack(self, length: Int) -> u8 {
  claim result == if length >= 2 and @kind != :winch and @fitting != :cable_drum { 2 } else { 0 }

  if length <= 1 or @keeps_line_tight() { 0 } else { long_line_slack }
}
