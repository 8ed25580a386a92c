// The chance that a pull frees each vehicle. It's counted over every way that the dice can fall.
import ./counts { floats_are_exact, is_exact_for, most_exact, whole }
import ./procession { Procession, Vehicle }
import ./pull
import ./throws { all_throws, best_pull, faces_sending, sends, ways_in, ways_out }

part proofs/odds

// `ways[n]` is how many throws of the dice put a pull of n on a vehicle. The counts are floats
// because a long procession has more throws than an Int can hold.
pub data Odds { ways: List<F64>, depth: Int }

pub fn Odds.throws(self) -> F64 { @ways.sum() }

pub fn Odds.wins(self) -> F64 { @ways[min(@depth, @ways.size)..].sum() }

pub fn Odds.losses(self) -> F64 { @ways[..min(@depth, @ways.size)].sum() }

pub fn Odds.chance(self) -> F64 { @wins() / @throws() }

// How far even the best throw falls short, or 0 if it's enough.
pub fn Odds.shortfall(self) -> Int { max(0, @depth - (@ways.size - 1)) }

// The nearest whole percent, except that only a sure thing is called 0% or 100%.
pub fn Odds.percent(self) -> Text {
  claim if @wins() > 0.0 { result != "0%" }
  claim if @losses() > 0.0 { result != "100%" }

  match (100.0 * @wins() / @throws()).round().to_int_clamped(0, 100) {
    0 if @wins() > 0.0 => "<1%"
    100 if @losses() > 0.0 => ">99%"
    percent => "{percent}%"
  }
}

fn tally(edit ways: List<F64>, total: Size, count: F64) {
  claim ways.size == max(old ways.size, total + 1)
  claim every other: Size {
    other == total or count_in(ways, other) == count_in(old ways, other)
  }

  spec earlier = count_in(old ways, total)
  claim if floats_are_exact() and earlier >= 0 and whole(count) >= 0 {
    has_count(ways, total, earlier + whole(count))
  }

  if total >= ways.size { ways.grow_by(total + 1 - ways.size, 0.0) }
  ways[total] += count
}

// The ways for two lines to add up. They share no dice, since each machine has just one line.
fn combine(first: [F64], second: [F64]) -> List<F64> {
  spec is_exact = floats_are_exact() and are_counts(first) and are_counts(second)
  claim if is_exact { is_combined(first, second, result) }

  var ways = List<F64>()
  for a, ways_of_a in first {
    invariant if is_exact {
      every total: Size { has_count(ways, total, pairs(first, second, a, total)) }
    }

    for b, ways_of_b in second {
      invariant if is_exact {
        ways.size == if a == 0 { b } else { max(a + second.size - 1, a + b) }
      }

      invariant if is_exact {
        every total: Size {
          has_count(ways, total, pairs(first, second, if total < a + b { a + 1 } else { a }, total))
        }
      }

      tally(edit ways, a + b, ways_of_a * ways_of_b)
    }
  }

  ways
}

// The ways for a machine to pull, given the ways for it to be pulled.
fn ways_to_send(vehicle: Vehicle, pulls: [F64]) -> List<F64> {
  proved require is_rescuer(vehicle)
  spec is_exact = floats_are_exact() and are_counts(pulls)
  claim if is_exact { is_passed_on(vehicle, pulls, result) }

  var ways = List<F64>()
  for received, count in pulls {
    is_free = pull.comes_free(vehicle, received)
    for face in 0..vehicle.machine().sides() {
      invariant ways.size == max(
        size_after(vehicle, received),
        if face == 0 { 0 } else { sends(vehicle, received, face) + 1 },
      )
      invariant if is_exact {
        every total: Size {
          has_count(ways, total, passes(vehicle, pulls, received, face, total))
        }
      }

      sent = if is_free { pull.passed_on(vehicle, received, face + 1) } else { 0 }
      tally(edit ways, sent, count)
    }
  }

  ways
}

// The ways for a vehicle to be pulled, given the odds of its rescuers.
fn ways_to_receive(procession: Procession, odds: [Odds], at: Size) -> List<F64> {
  spec vehicles = procession.vehicles
  spec is_exact = floats_are_exact()
    and all_throws(vehicles, 0) <= most_exact
    and odds.size == vehicles.size
    and every from, vehicle in vehicles {
      if vehicle.tows == at { counts_lines(odds[from].ways, vehicles, from, 0) }
    }

  claim if is_exact { counts_lines(result, vehicles, at, 0) }

  var ways: List<F64> = [1.0]
  for from, vehicle in reverse procession.vehicles {
    invariant if is_exact { counts_lines(ways, vehicles, at, from) }

    if vehicle.tows != at { continue }
    sent = ways_to_send(vehicle, odds[from].ways)
    combined = combine(ways, sent)
    proof if is_exact {
      line_is_counted(procession, from, odds[from].ways, sent)
      line_is_added(procession, from, at, ways, sent, combined)
    }

    ways = combined
  }

  ways
}

// There's a count for each total up to the best, and it's the number of throws that give that
// total. Dice that have no bearing on this vehicle are left out, which scales every count alike.
spec fn counts_every_throw(ways: [F64], vehicles: [Vehicle], at: Int) -> Bool {
  ways.size == best_pull(vehicles, at, 0) + 1 and every total: Size {
    count_in(ways, total) * throws.idle_throws(vehicles, at, 0)
      == throws.throws_giving(vehicles, [], 0, at, total)
  }
}

// The wins, the losses and the throws that a chance is made of are the true ones, scaled alike.
spec fn is_true_chance(odds: Odds, vehicles: [Vehicle], at: Int) -> Bool {
  idle = throws.idle_throws(vehicles, at, 0)
  freeing = throws.throws_reaching(vehicles, [], 0, at, odds.depth)
  odds.depth >= 0
    and whole(odds.wins()) * idle == freeing
    and whole(odds.losses()) * idle == all_throws(vehicles, 0) - freeing
    and whole(odds.throws()) * idle == all_throws(vehicles, 0)
}

spec fn count_in(ways: [F64], total: Int) -> Int {
  if 0 <= total < ways.size { whole(ways[total]) } else { 0 }
}

// The odds for each vehicle of a procession, with the help of the machines freed along the way.
pub fn forecast(procession: Procession) -> List<Odds> {
  spec vehicles = procession.vehicles
  spec is_exact = floats_are_exact() and all_throws(vehicles, 0) <= most_exact
  claim result.size == vehicles.size
  claim every at, odds in result { odds.depth == vehicles[at].depth() }
  claim if is_exact {
    every at, odds in result { counts_every_throw(odds.ways, vehicles, at) }
  }

  claim if is_exact {
    every at, odds in result { is_true_chance(odds, vehicles, at) }
  }

  // "So much short" is what perfect rolls would lack.
  claim if is_exact {
    every at, odds in result {
      odds.shortfall() == max(0, vehicles[at].depth() - best_pull(vehicles, at, 0))
    }
  }

  var odds = procession.vehicles.map(vehicle => Odds { ways: [1.0], depth: vehicle.depth() })
  prove every at, vehicle in vehicles {
    if vehicle.state == :gone { counts_lines([1.0], vehicles, at, 0) }
  } by {
    no_lines_are_counted(vehicles, at, 0)
  }

  order = procession.outermost_first()
  for turn, at in order {
    invariant every i, so_far in odds {
      if is_exact and (order[..turn].has(i) or vehicles[i].state == :gone) {
        counts_lines(so_far.ways, vehicles, i, 0)
      }
    }

    odds[at].ways = ways_to_receive(procession, odds, at)
  }

  prove every at, done in odds {
    if is_exact {
      counts_every_throw(done.ways, vehicles, at) and is_true_chance(done, vehicles, at)
    }
  } by {
    all_lines_are_counted(procession, at, done.ways)
    counts_make_the_chance(vehicles, at, done)
  }

  odds
}
