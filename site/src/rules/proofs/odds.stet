// The steps from the loops of odds.stet to the counts of throws.stet.
part of odds

spec fn are_counts(ways: [F64]) -> Bool {
  ways.size > 0 and every count in ways { whole(count) >= 0 }
}

// The ways have this count for this total, unless it's too large for a float.
spec fn has_count(ways: [F64], total: Int, count: Int) -> Bool {
  count > most_exact or count_in(ways, total) == count
}

// What `combine` has counted for a total, after `done` of the first line's totals.
spec fn pairs(first: [F64], second: [F64], done: Int, total: Int) -> Int {
  decreases done
  claim if are_counts(first) and are_counts(second) { result >= 0 }

  if done <= 0 { return 0 }
  pairs(first, second, done - 1, total)
    + count_in(first, done - 1) * count_in(second, total - (done - 1))
}

spec fn is_combined(first: [F64], second: [F64], ways: [F64]) -> Bool {
  ways.size == first.size + second.size - 1 and every total: Size {
    has_count(ways, total, pairs(first, second, first.size, total))
  }
}

spec fn is_rescuer(vehicle: Vehicle) -> Bool {
  vehicle.tows is not none and vehicle.state != :gone and vehicle.machine().sides() >= 1
}

// What `ways_to_send` has counted for a total, after `done` pulls, and `rolled` faces of the next.
spec fn passes(vehicle: Vehicle, pulls: [F64], done: Int, rolled: Int, total: Int) -> Int {
  decreases (done, rolled)
  claim if are_counts(pulls) { result >= 0 }

  if rolled <= 0 {
    return if done <= 0 {
      0
    } else {
      passes(vehicle, pulls, done - 1, vehicle.machine().sides(), total)
    }
  }

  passes(vehicle, pulls, done, rolled - 1, total)
    + if sends(vehicle, done, rolled) == total { count_in(pulls, done) } else { 0 }
}

spec fn size_after(vehicle: Vehicle, done: Int) -> Int {
  if done == 0 { 0 } else { sends(vehicle, done - 1, vehicle.machine().sides()) + 1 }
}

spec fn is_passed_on(vehicle: Vehicle, pulls: [F64], ways: [F64]) -> Bool {
  ways.size == size_after(vehicle, pulls.size) and every total: Size {
    has_count(ways, total, passes(vehicle, pulls, pulls.size, 0, total))
  }
}

// The ways are right for the lines on `at` of the machines at `from` and later.
spec fn counts_lines(ways: [F64], vehicles: [Vehicle], at: Int, from: Int) -> Bool {
  are_counts(ways)
    and ways.size == best_pull(vehicles, at, from) + 1
    and every total, count in ways { whole(count) == ways_in(vehicles, [], at, from, total) }
}

// The ways are right for the line of the machine at `at`.
spec fn counts_line(ways: [F64], vehicles: [Vehicle], at: Int) -> Bool {
  are_counts(ways)
    and ways.size == throws.best_sent(vehicles, at) + 1
    and every total, count in ways { whole(count) == ways_out(vehicles, [], at, total) }
}

// Two sums are equal if they only differ in how many zeros they end with.
proof fn sums_agree(m: Int, f: fn(Int) -> Int, n: Int, g: fn(Int) -> Int) {
  require m >= 0, n >= 0
  require every i in 0..max(m, n) {
    (if i < m { f(i) } else { 0 }) == (if i < n { g(i) } else { 0 })
  }

  decreases m + n
  claim range_list(0, m).sum(f) == range_list(0, n).sum(g)

  last = max(m, n) - 1
  if last >= 0 { sums_agree(min(m, last), f, min(n, last), g) }
}

proof fn pairs_as_sum(first: [F64], second: [F64], done: Int, total: Int) {
  decreases done
  claim pairs(first, second, done, total)
    == range_list(0, done).sum(a => count_in(first, a) * count_in(second, total - a))

  if done > 0 { pairs_as_sum(first, second, done - 1, total) }
}

proof fn faces_as_sum(vehicle: Vehicle, pulls: [F64], done: Int, rolled: Int, total: Int) {
  require rolled >= 0
  decreases rolled
  claim passes(vehicle, pulls, done, rolled, total)
    == passes(vehicle, pulls, done, 0, total)
      + count_in(pulls, done) * range_list(1, rolled + 1)
        .sum(face => Int(sends(vehicle, done, face) == total))

  if rolled > 0 { faces_as_sum(vehicle, pulls, done, rolled - 1, total) }
}

proof fn passes_as_sum(vehicle: Vehicle, at: Int, pulls: [F64], done: Int, total: Int) {
  require is_rescuer(vehicle)
  decreases done
  claim passes(vehicle, pulls, done, 0, total) == range_list(0, done)
    .sum(received => count_in(pulls, received) * faces_sending(vehicle, [], at, received, total))

  if done > 0 {
    passes_as_sum(vehicle, at, pulls, done - 1, total)
    faces_as_sum(vehicle, pulls, done - 1, vehicle.machine().sides(), total)
  }
}

proof fn passes_are_ways_out(vehicles: [Vehicle], at: Int, pulls: [F64], total: Int) {
  require 0 <= at < vehicles.size,
    total >= 0,
    is_rescuer(vehicles[at]),
    counts_lines(pulls, vehicles, at, 0)
  claim passes(vehicles[at], pulls, pulls.size, 0, total) == ways_out(vehicles, [], at, total)

  vehicle = vehicles[at]
  enough = total + vehicle.depth() + vehicle.slack + 1
  passes_as_sum(vehicle, at, pulls, pulls.size, total)
  prove every received in 0..enough {
    count_in(pulls, received) == ways_in(vehicles, [], at, 0, received)
  } by {
    if received >= pulls.size { throws.none_beyond_best(vehicles, at, 0, received) }
  }

  sums_agree(
    pulls.size,
    received => count_in(pulls, received) * faces_sending(vehicle, [], at, received, total),
    enough,
    received => ways_in(vehicles, [], at, 0, received)
      * faces_sending(vehicle, [], at, received, total),
  )
}

proof fn pairs_are_ways_in(
  vehicles: [Vehicle],
  at: Int,
  towed: Int,
  first: [F64],
  second: [F64],
  total: Int,
) {
  require 0 <= at < vehicles.size, total >= 0, throws.is_hooked(vehicles, at, towed)
  require counts_lines(first, vehicles, towed, at + 1), counts_line(second, vehicles, at)
  claim pairs(first, second, first.size, total) == ways_in(vehicles, [], towed, at, total)

  pairs_as_sum(first, second, first.size, total)
  prove every a in 0..total + 1 {
    count_in(first, a) == ways_in(vehicles, [], towed, at + 1, a)
      and count_in(second, total - a) == ways_out(vehicles, [], at, total - a)
  } by {
    if a >= first.size { throws.none_beyond_best(vehicles, towed, at + 1, a) }
    if total - a >= second.size { throws.none_sent_beyond_best(vehicles, at, total - a) }
  }

  sums_agree(
    first.size,
    a => count_in(first, a) * count_in(second, total - a),
    total + 1,
    a => ways_in(vehicles, [], towed, at + 1, a) * ways_out(vehicles, [], at, total - a),
  )
}

proof fn line_is_counted(procession: Procession, at: Int, pulls: [F64], sent: [F64]) {
  spec vehicles = procession.vehicles

  require 0 <= at < vehicles.size, is_rescuer(vehicles[at]), all_throws(vehicles, 0) <= most_exact
  require counts_lines(pulls, vehicles, at, 0), is_passed_on(vehicles[at], pulls, sent)

  claim counts_line(sent, vehicles, at)

  prove every total, count in sent {
    whole(count) >= 0 and whole(count) == ways_out(vehicles, [], at, total)
  } by {
    passes_are_ways_out(vehicles, at, pulls, total)
    throws.counts_are_bounded(procession, [], at, at, total)
  }
}

proof fn line_is_added(
  procession: Procession,
  at: Int,
  towed: Int,
  first: [F64],
  second: [F64],
  ways: [F64],
) {
  spec vehicles = procession.vehicles

  require 0 <= at < vehicles.size, vehicles[at].tows == towed, all_throws(vehicles, 0) <= most_exact
  require counts_lines(first, vehicles, towed, at + 1),
    counts_line(second, vehicles, at),
    is_combined(first, second, ways)

  claim counts_lines(ways, vehicles, towed, at)

  prove every total, count in ways {
    whole(count) >= 0 and whole(count) == ways_in(vehicles, [], towed, at, total)
  } by {
    pairs_are_ways_in(vehicles, at, towed, first, second, total)
    throws.counts_are_bounded(procession, [], towed, at, total)
  }
}

proof fn no_lines_are_counted(vehicles: [Vehicle], at: Int, from: Int) {
  require from >= 0, every vehicle in vehicles { vehicle.tows != at }
  decreases vehicles.size - from
  claim counts_lines([1.0], vehicles, at, from)

  if from < vehicles.size { no_lines_are_counted(vehicles, at, from + 1) }
}

proof fn all_lines_are_counted(procession: Procession, at: Int, ways: [F64]) {
  spec vehicles = procession.vehicles

  require counts_lines(ways, vehicles, at, 0)

  claim counts_every_throw(ways, vehicles, at)

  prove every total: Size {
    count_in(ways, total) * throws.idle_throws(vehicles, at, 0)
      == throws.throws_giving(vehicles, [], 0, at, total)
  } by {
    throws.lines_count_every_throw(procession, at, total)
    if total >= ways.size { throws.none_beyond_best(vehicles, at, 0, total) }
  }
}

proof fn adds_exactly(ways: [F64]) {
  decreases ways.size
  claim if floats_are_exact()
      and (every count in ways { whole(count) >= 0 })
      and ways.sum(whole) <= most_exact {
    whole(ways.sum()) == ways.sum(whole)
  }

  if ways.last() is some(last) {
    earlier = ways[..ways.size - 1]
    adds_exactly(earlier)
  }
}

proof fn later_counts_add_up(vehicles: [Vehicle], at: Int, odds: Odds, least: Int) {
  require counts_every_throw(odds.ways, vehicles, at), 0 <= least <= odds.ways.size
  decreases odds.ways.size - least
  claim odds.ways[least..].sum(whole) * throws.idle_throws(vehicles, at, 0)
    == throws.throws_reaching(vehicles, [], 0, at, least)

  throws.reaching_by_steps(vehicles, [], at, least)
  if least < odds.ways.size {
    later_counts_add_up(vehicles, at, odds, least + 1)
    prove odds.ways[least..].sum(whole)
      == count_in(odds.ways, least) + odds.ways[least + 1..].sum(whole)
  }
}

proof fn counts_make_the_chance(vehicles: [Vehicle], at: Int, odds: Odds) {
  require floats_are_exact(), all_throws(vehicles, 0) <= most_exact, odds.depth >= 0
  require are_counts(odds.ways), counts_every_throw(odds.ways, vehicles, at)
  claim is_true_chance(odds, vehicles, at)

  cut = min(odds.depth, odds.ways.size)
  (losing, winning) = (odds.ways[..cut], odds.ways[cut..])
  later_counts_add_up(vehicles, at, odds, 0)
  later_counts_add_up(vehicles, at, odds, cut)
  throws.reaching_by_steps(vehicles, [], at, 0)
  throws.reaching_by_steps(vehicles, [], at, odds.depth)
  prove odds.ways.sum(whole) == losing.sum(whole) + winning.sum(whole)
  prove losing.sum(whole) >= 0 and winning.sum(whole) >= 0 and odds.ways.sum(whole) <= most_exact
  adds_exactly(odds.ways)
  adds_exactly(losing)
  adds_exactly(winning)
}
