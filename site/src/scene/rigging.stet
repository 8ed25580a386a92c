// Where the tow lines are drawn, so that each can be followed from one end to the other.
import ../rules/ground { Spot }
import ../rules/procession { Procession }
import ./layout { Point }

// A curve from the machine that pulls to the vehicle that it tows, which is drawn toward `bend`.
pub data Rope { start: Point, bend: Point, end: Point }

// The places on a vehicle where a line can end. They lie between its tag and its badge, and there
// are more of them than it can have lines.
const hitches = [(-40, -4), (40, -4), (-23, -23), (23, -23), (-13, 0), (13, 0)]

// The rope of each vehicle that tows another, by its position.
pub fn rig(procession: Procession) -> Map<Size, Rope> {
  var ropes = Map<Size, Rope>()
  for at, vehicle in procession.vehicles {
    towed = procession.vehicles[vehicle.tows else continue]
    ropes[at] = next_rope(ropes.values(), vehicle.spot, towed.spot)
  }

  ropes
}

// The rope for another line, whose ends keep clear of those that are already there.
pub fn next_rope(ropes: [Rope], from: Spot, to: Spot) -> Rope {
  heading = bend(layout.center(from), layout.center(to), bow(from, to))
  (start, end) = (free_hitch(ropes, from, heading), free_hitch(ropes, to, heading))
  Rope { start, bend: bend(start, end, bow(from, to)), end }
}

// A line that would run straight through other patches arches over them, and over shorter lines.
fn bow(from: Spot, to: Spot) -> Int {
  down = (Int(from.row) - to.row).abs()
  is_in_a_row = down == 0 or down == (from.half_columns() - to.half_columns()).abs()
  if not is_in_a_row { return 0 }
  match from.distance(to) {
    1 => 6
    2 => 52
    else => 84
  }
}

// The point that makes a curve bow upward by this much.
fn bend(start: Point, end: Point, bow: Int) -> Point {
  (across, down) = (end.x - start.x, end.y - start.y)
  length = F64(across * across + down * down).sqrt().to_int() else panic("a length is finite")
  lift = if across < 0 { -2 * bow } else { 2 * bow }
  Point {
    x: (start.x + end.x) / 2 + lift * down / length,
    y: (start.y + end.y) / 2 - lift * across / length,
  }
}

fn free_hitch(ropes: [Rope], spot: Spot, toward: Point) -> Point {
  center = layout.center(spot)
  free = hitches
    .map(((x, y)) => Point { x: center.x + x, y: center.y + y })
    .filter(hitch => not ropes.any(rope => rope.start == hitch or rope.end == hitch))
  free.min_by(hitch => (hitch.x - toward.x).pow(2) + (hitch.y - toward.y).pow(2))
    else panic("a vehicle has at most four lines")
}

// The way that a rope pulls where it meets its machine, in degrees clockwise from the right.
pub fn Rope.pull_angle(self) -> F64 {
  F64(@start.y - @bend.y).atan2(F64(@start.x - @bend.x)).to_degrees()
}
