import ../rules/ground
import ../rules/players { careless_season }
import ../rules/season { Season }

fn gap(a: Point, b: Point) -> F64 { F64((a.x - b.x).pow(2) + (a.y - b.y).pow(2)).sqrt() }

// Eleven points along the curve.
fn trace_of(rope: Rope) -> List<Point> {
  List.filled_by(11, step => {
    (a, b, c) = ((10 - step).pow(2), 2 * step * (10 - step), step * step)
    Point {
      x: (a * rope.start.x + b * rope.bend.x + c * rope.end.x) / 100,
      y: (a * rope.start.y + b * rope.bend.y + c * rope.end.y) / 100,
    }
  })
}

fn in_reach(from: Spot) -> List<Spot> { ground.spots.filter(to => 1 <= from.distance(to) <= 3) }

test "every line stays in the picture, and its arrow points away from what it tows" {
  for from in ground.spots {
    for to in in_reach(from) {
      rope = next_rope([], from, to)
      expect trace_of(rope)
        .all(it => 10 < it.x < layout.width - 10 and 10 < it.y < layout.height - 10)
      angle = rope.pull_angle().to_radians()
      (machine, towed) = (layout.center(from), layout.center(to))
      expect angle.cos() * F64(machine.x - towed.x) + angle.sin() * F64(machine.y - towed.y) > 0.0
    }
  }
}

test "along a row or a diagonal, a long line keeps clear of the shorter ones that it passes" {
  line = each(["B3", "C3", "D3", "E3"], ["B1", "B2", "C3", "C4"], ["E1", "D2", "D3", "C4"])
  spots = ground.spots.filter(spot => line.has(spot.label()))
  for far in [2, 3] {
    middle = trace_of(next_rope([], spots[far], spots[0]))[5]
    for nearer in 1..far {
      for near in 0..nearer {
        expect trace_of(next_rope([], spots[nearer], spots[near])).all(it => gap(it, middle) > 20.0)
      }
    }
  }
}

test "in a careless season, no two lines end in the same place" {
  set_time_limit(120s)
  seed = u32(each(1..=12))
  var played = Season(seed)
  for move in careless_season(seed) {
    played.play(move)
    ends = rig(played.rescue.procession).values().flat_map(rope => [rope.start, rope.end])
    for at, end in ends { expect ends[..at].all(other => gap(other, end) >= 24.0) }
  }
}
