// The kinds of vehicle, and what each is good for.
import json { Json }

// - `sides` is the die that it rolls. The truck never tows anything, so it has none.
// - `weight` is how deep it sinks when it fails.
// - `eyes` is how many lines can be hooked to it once it's stuck. Each job sets the truck's.
// - `reach` is its longest line, in patches of ground.
// - `rate` is what it costs for one pull, and `value` is what it costs to lose, in pounds.
pub table Kind    | sides: u8 | weight: u8 | eyes: Int | reach: Int | rate: Int | value: Int {
  truck           | 0         | 1          | 0         | 0          | 0         | 0
  quad            | 4         | 1          | 1         | 2          | 10        | 150
  pickup          | 6         | 2          | 1         | 2          | 20        | 250
  winch           | 6         | 2          | 1         | 3          | 30        | 400
  tractor         | 8         | 3          | 1         | 2          | 40        | 500
  digger          | 10        | 4          | 2         | 2          | 60        | 700
  bulldozer       | 12        | 5          | 2         | 2          | 80        | 1000
  hired_tractor   | 8         | 3          | 1         | 2          | 120       | 500
  hired_bulldozer | 12        | 5          | 2         | 2          | 240       | 1000
  hired_tank      | 20        | 9          | 2         | 2          | 500       | 2000
}

pub Kind is Json

// The machines that you own when a season starts.
pub const fleet: List<Kind> = [:quad, :pickup, :winch, :tractor, :digger, :bulldozer]

// The hire firm never runs out of these.
pub const for_hire: List<Kind> = [:hired_tractor, :hired_bulldozer, :hired_tank]

// The pull that a long line loses.
pub const long_line_slack: u8 = 2

pub fn Kind.is_hired(self) -> Bool {
  claim result == (self is :hired_tractor | :hired_bulldozer | :hired_tank)
  claim result == (self != :truck and not fleet.has(self))

  for_hire.has(self)
}

// The pull that's lost in a line of this length. A winch keeps any line tight.
pub fn Kind.slack(self, length: Int) -> u8 {
  claim result == if length >= 2 and self != :winch { 2 } else { 0 }

  if length <= 1 or self == :winch { 0 } else { long_line_slack }
}

// The hire firm can smell desperation, and adds half its rate for each pull of a job.
pub fn Kind.price(self, pulls_so_far: Int) -> Int {
  claim 2 * result == @rate * if @is_hired() { 2 + pulls_so_far } else { 2 }

  if @is_hired() { @rate + @rate * pulls_so_far / 2 } else { @rate }
}
