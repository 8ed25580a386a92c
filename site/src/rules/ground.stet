// The bog is a grid of six-sided patches, in which each odd row is set half a patch to the right.
import json { Json }

pub const columns = 8
pub const rows = 5

pub data Spot { column: u8, row: u8 }
pub Spot is Json

// Churned ground was firm until a machine failed on it, and is now as bad as soft ground.
pub type Ground = firm | soft | churned | water | trees

pub fn Ground.takes_machines(self) -> Bool { self is :firm | :soft | :churned }

// Every spot, from the back row to the front.
pub const spots: List<Spot> =
  List.filled_by(columns * rows, at => Spot { column: u8(at % columns), row: u8(at / columns) })

// The fewest steps from patch to patch that lead to `other`.
pub fn Spot.distance(self, other: Spot) -> Int {
  claim result >= 0 and (result == 0) == (self == other)

  down = (Int(@row) - other.row).abs()
  across = (@half_columns() - other.half_columns()).abs()

  // Each step to another row also covers half a column.
  down + max(0, across - down) / 2
}

pub fn Spot.half_columns(self) -> Int { 2 * Int(@column) + @row % 2 }

// A name such as "C2", in which the letter is the column.
pub fn Spot.label(self) -> Text { "{Char('A' + @column)}{Int(@row) + 1}" }

pub type Terrain { patches: Map<Spot, Ground> }

table read_ground(symbol: Str) -> Ground {
  "#"  => :firm
  "."  => :soft
  "^"  => :trees
  else => :water
}

// Reads a plan that has a symbol for each spot, with spaces between them.
pub fn Terrain.new(plan: Str) -> Terrain {
  var patches = Map<Spot, Ground>()
  for at, symbol in plan.words().list() { patches[spots[at]] = read_ground(symbol) }
  Terrain { patches }
}

// Beyond the edge of the plan, there's only water.
pub fn Terrain.at(self, spot: Spot) -> Ground { @patches.get(spot) else :water }

pub fn Terrain.churn(edit self, spot: Spot) {
  claim every other: Spot {
    was = old @at(other)
    @at(other) == if other == spot and was == :firm { :churned } else { was }
  }

  if @at(spot) == :firm { @patches[spot] = :churned }
}
