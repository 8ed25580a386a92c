// The steps behind the claims of throws.stet.
part of throws

spec fn sent_from(efforts: [Effort], at: Int, from: Int) -> Int {
  require 0 <= from <= efforts.size

  pull.sent_to(efforts[from..], at)
}

proof fn later_efforts_add_up(
  procession: Procession,
  rolls: [u8],
  efforts: [Effort],
  at: Int,
  from: Int,
) {
  require pull.is_resolved(procession.vehicles, rolls, efforts), 0 <= from <= efforts.size
  decreases (layers_behind(procession.vehicles, at), efforts.size - from)
  claim sent_from(efforts, at, from)
    == pull_on(procession.vehicles, rolls.map(roll => Int(roll)), at, from)

  if from < efforts.size {
    later_efforts_add_up(procession, rolls, efforts, at, from + 1)
    if is_hooked(procession.vehicles, from, at) {
      later_efforts_add_up(procession, rolls, efforts, from, 0)
    }
  }
}

// Why counting a line at a time is right. Once all the dice are thrown, it counts the one total
// that they give. And a count with one die left open is the sum of the counts for its faces,
// because that die is behind just one of a vehicle's lines.

proof fn only_one_term(size: Int, only: Int, term: fn(Int) -> Int) {
  require every i in 0..size { i == only or term(i) == 0 }
  decreases size
  claim range_list(0, size).sum(term) == if 0 <= only < size { term(only) } else { 0 }

  if size > 0 { only_one_term(size - 1, only, term) }
}

proof fn one_throw_counts_once(vehicles: [Vehicle], rolls: [Int], at: Int, from: Int, total: Int) {
  require rolls.size == vehicles.size, from >= 0, every roll in rolls { roll >= 1 }
  decreases (layers_behind(vehicles, at), 0, vehicles.size - from, 1)
  claim ways_in(vehicles, rolls, at, from, total)
    == Int(pull_on(vehicles, rolls, at, from) == total)

  if from >= vehicles.size { return }
  one_throw_counts_once(vehicles, rolls, at, from + 1, total)
  if not is_hooked(vehicles, from, at) { return }
  only = pull_on(vehicles, rolls, at, from + 1)
  prove every others in 0..total + 1 {
    ways_in(vehicles, rolls, at, from + 1, others) == Int(only == others)
  } by {
    one_throw_counts_once(vehicles, rolls, at, from + 1, others)
  }

  one_throw_sends_once(vehicles, rolls, from, total - only)
  only_one_term(
    total + 1,
    only,
    others => ways_in(vehicles, rolls, at, from + 1, others)
      * ways_out(vehicles, rolls, from, total - others),
  )
}

proof fn one_throw_sends_once(vehicles: [Vehicle], rolls: [Int], at: Int, total: Int) {
  require rolls.size == vehicles.size, 0 <= at < vehicles.size, every roll in rolls { roll >= 1 }
  decreases (layers_behind(vehicles, at), 1, 0, 0)

  spec only = pull_on(vehicles, rolls, at, 0)
  claim ways_out(vehicles, rolls, at, total) == Int(sends(vehicles[at], only, rolls[at]) == total)

  vehicle = vehicles[at]
  size = total + vehicle.depth() + vehicle.slack + 1
  prove every received in 0..size {
    ways_in(vehicles, rolls, at, 0, received) == Int(only == received)
  } by {
    one_throw_counts_once(vehicles, rolls, at, 0, received)
  }

  only_one_term(
    size,
    only,
    received => ways_in(vehicles, rolls, at, 0, received)
      * faces_sending(vehicle, rolls, at, received, total),
  )
}

proof fn behind_one_line(procession: Procession, machine: Int, at: Int, from: Int) {
  require 0 <= from < procession.vehicles.size
  decreases rank(procession.vehicles, machine)

  spec vehicles = procession.vehicles
  spec on_this =
    is_hooked(vehicles, from, at) and (machine == from or is_behind(vehicles, machine, from, 0))
  spec on_later = is_behind(vehicles, machine, at, from + 1)
  claim is_behind(vehicles, machine, at, from) == (on_this or on_later)
  claim not (on_this and on_later)

  if vehicles.get(machine)?.tows is some(towed) { behind_one_line(procession, towed, at, from) }
}

proof fn idle_die_in(
  procession: Procession,
  rolls: [Int],
  face: Int,
  at: Int,
  from: Int,
  total: Int,
) {
  spec vehicles = procession.vehicles

  require from >= 0, not is_behind(vehicles, rolls.size, at, from)
  decreases (layers_behind(vehicles, at), 0, vehicles.size - from, 1)

  claim ways_in(vehicles, rolls + [face], at, from, total)
    == ways_in(vehicles, rolls, at, from, total)

  if from >= vehicles.size { return }
  behind_one_line(procession, rolls.size, at, from)
  idle_die_in(procession, rolls, face, at, from + 1, total)
  if not is_hooked(vehicles, from, at) { return }
  prove every others in range_list(0, total + 1) {
    ways_in(vehicles, rolls + [face], at, from + 1, others)
        == ways_in(vehicles, rolls, at, from + 1, others)
      and ways_out(vehicles, rolls + [face], from, total - others)
        == ways_out(vehicles, rolls, from, total - others)
  } by {
    idle_die_in(procession, rolls, face, at, from + 1, others)
    idle_die_out(procession, rolls, face, from, total - others)
  }
}

proof fn idle_die_out(procession: Procession, rolls: [Int], face: Int, at: Int, total: Int) {
  spec vehicles = procession.vehicles

  require 0 <= at < vehicles.size, at != rolls.size, not is_behind(vehicles, rolls.size, at, 0)
  decreases (layers_behind(vehicles, at), 1, 0, 0)

  claim ways_out(vehicles, rolls + [face], at, total) == ways_out(vehicles, rolls, at, total)

  vehicle = vehicles[at]
  prove every received in range_list(0, total + vehicle.depth() + vehicle.slack + 1) {
    ways_in(vehicles, rolls + [face], at, 0, received) == ways_in(vehicles, rolls, at, 0, received)
      and faces_sending(vehicle, rolls + [face], at, received, total)
        == faces_sending(vehicle, rolls, at, received, total)
  } by {
    idle_die_in(procession, rolls, face, at, 0, received)
  }
}

// A product is a sum over the faces if one factor is, and the other doesn't depend on the face.
proof fn product_splits(die: [Int], a: Int, b: Int, a_for: fn(Int) -> Int, b_for: fn(Int) -> Int) {
  require (a == die.sum(a_for) and every face in die { b_for(face) == b })
    or (b == die.sum(b_for) and every face in die { a_for(face) == a })
  claim a * b == die.sum(face => a_for(face) * b_for(face))

  if a == die.sum(a_for) and every face in die { b_for(face) == b } {
    sum_scaled(die, b, a_for, face => a_for(face) * b_for(face))
  } else {
    sum_scaled(die, a, b_for, face => a_for(face) * b_for(face))
  }
}

proof fn open_die_in(procession: Procession, rolls: [Int], at: Int, from: Int, total: Int) {
  spec vehicles = procession.vehicles

  require from >= 0, rolls.size < vehicles.size, is_behind(vehicles, rolls.size, at, from)
  decreases (layers_behind(vehicles, at), 0, vehicles.size - from, 3)

  spec die = faces(vehicles[rolls.size])
  claim ways_in(vehicles, rolls, at, from, total)
    == die.sum(face => ways_in(vehicles, rolls + [face], at, from, total))

  behind_one_line(procession, rolls.size, at, from)
  if not is_hooked(vehicles, from, at) {
    open_die_in(procession, rolls, at, from + 1, total)
    return
  }

  prove every others in range_list(0, total + 1) {
    ways_in(vehicles, rolls, at, from + 1, others) * ways_out(vehicles, rolls, from, total - others)
      == die.sum(
        face => ways_in(vehicles, rolls + [face], at, from + 1, others)
          * ways_out(vehicles, rolls + [face], from, total - others)
      )
  } by {
    open_die_on_two_lines(procession, rolls, at, from, others, total - others)
  }

  sum_by_rows_or_columns(
    range_list(0, total + 1),
    die,
    (others, face) => ways_in(vehicles, rolls + [face], at, from + 1, others)
      * ways_out(vehicles, rolls + [face], from, total - others),
    others => ways_in(vehicles, rolls, at, from + 1, others)
      * ways_out(vehicles, rolls, from, total - others),
    face => ways_in(vehicles, rolls + [face], at, from, total),
  )
}

proof fn open_die_on_two_lines(
  procession: Procession,
  rolls: [Int],
  at: Int,
  from: Int,
  others: Int,
  own: Int,
) {
  spec vehicles = procession.vehicles

  require 0 <= from < vehicles.size,
    rolls.size < vehicles.size,
    is_hooked(vehicles, from, at),
    is_behind(vehicles, rolls.size, at, from)
  decreases (layers_behind(vehicles, at), 0, vehicles.size - from, 2)

  spec die = faces(vehicles[rolls.size])
  spec of_others = ways_in(vehicles, rolls, at, from + 1, others)
  spec of_own = ways_out(vehicles, rolls, from, own)
  claim of_others * of_own == die.sum(
    face => ways_in(vehicles, rolls + [face], at, from + 1, others)
      * ways_out(vehicles, rolls + [face], from, own)
  )

  behind_one_line(procession, rolls.size, at, from)
  if is_behind(vehicles, rolls.size, at, from + 1) {
    open_die_in(procession, rolls, at, from + 1, others)
    prove every face in die { ways_out(vehicles, rolls + [face], from, own) == of_own } by {
      idle_die_out(procession, rolls, face, from, own)
    }
  } else {
    open_die_out(procession, rolls, from, own)
    prove every face in die {
      ways_in(vehicles, rolls + [face], at, from + 1, others) == of_others
    } by {
      idle_die_in(procession, rolls, face, at, from + 1, others)
    }
  }

  product_splits(
    die,
    of_others,
    of_own,
    face => ways_in(vehicles, rolls + [face], at, from + 1, others),
    face => ways_out(vehicles, rolls + [face], from, own),
  )
}

proof fn open_die_out(procession: Procession, rolls: [Int], at: Int, total: Int) {
  spec vehicles = procession.vehicles

  require 0 <= at < vehicles.size,
    rolls.size < vehicles.size,
    at == rolls.size or is_behind(vehicles, rolls.size, at, 0)
  decreases (layers_behind(vehicles, at), 1, 0, 1)

  spec die = faces(vehicles[rolls.size])
  claim ways_out(vehicles, rolls, at, total)
    == die.sum(face => ways_out(vehicles, rolls + [face], at, total))

  vehicle = vehicles[at]
  pulls = range_list(0, total + vehicle.depth() + vehicle.slack + 1)
  prove every received in pulls {
    ways_in(vehicles, rolls, at, 0, received) * faces_sending(vehicle, rolls, at, received, total)
      == die.sum(
        face => ways_in(vehicles, rolls + [face], at, 0, received)
          * faces_sending(vehicle, rolls + [face], at, received, total)
      )
  } by {
    open_die_through(procession, rolls, at, received, total)
  }

  sum_by_rows_or_columns(
    pulls,
    die,
    (received, face) => ways_in(vehicles, rolls + [face], at, 0, received)
      * faces_sending(vehicle, rolls + [face], at, received, total),
    received => ways_in(vehicles, rolls, at, 0, received)
      * faces_sending(vehicle, rolls, at, received, total),
    face => ways_out(vehicles, rolls + [face], at, total),
  )
}

proof fn open_die_through(
  procession: Procession,
  rolls: [Int],
  at: Int,
  received: Int,
  total: Int,
) {
  spec vehicles = procession.vehicles

  require 0 <= at < vehicles.size,
    rolls.size < vehicles.size,
    at == rolls.size or is_behind(vehicles, rolls.size, at, 0)
  decreases (layers_behind(vehicles, at), 1, 0, 0)

  spec die = faces(vehicles[rolls.size])
  spec of_pull = ways_in(vehicles, rolls, at, 0, received)
  spec of_roll = faces_sending(vehicles[at], rolls, at, received, total)
  claim of_pull * of_roll == die.sum(
    face => ways_in(vehicles, rolls + [face], at, 0, received)
      * faces_sending(vehicles[at], rolls + [face], at, received, total)
  )

  vehicle = vehicles[at]
  if at == rolls.size {
    prove every face in die {
      ways_in(vehicles, rolls + [face], at, 0, received) == of_pull
    } by {
      idle_die_in(procession, rolls, face, at, 0, received)
    }
  } else {
    open_die_in(procession, rolls, at, 0, received)
  }

  product_splits(
    die,
    of_pull,
    of_roll,
    face => ways_in(vehicles, rolls + [face], at, 0, received),
    face => faces_sending(vehicle, rolls + [face], at, received, total),
  )
}

proof fn lines_count_the_rest(procession: Procession, rolls: [Int], at: Int, total: Int) {
  spec vehicles = procession.vehicles

  require rolls.size <= vehicles.size, every roll in rolls { roll >= 1 }
  decreases vehicles.size - rolls.size

  claim throws_giving(vehicles, rolls, rolls.size, at, total)
    == ways_in(vehicles, rolls, at, 0, total) * idle_throws(vehicles, at, rolls.size)

  if rolls.size == vehicles.size {
    one_throw_counts_once(vehicles, rolls, at, 0, total)
    return
  }

  die = faces(vehicles[rolls.size])
  idle = idle_throws(vehicles, at, rolls.size + 1)
  prove every face in die {
    throws_giving(vehicles, rolls + [face], rolls.size + 1, at, total)
      == idle * ways_in(vehicles, rolls + [face], at, 0, total)
  } by {
    lines_count_the_rest(procession, rolls + [face], at, total)
  }

  sum_scaled(
    die,
    idle,
    face => ways_in(vehicles, rolls + [face], at, 0, total),
    face => throws_giving(vehicles, rolls + [face], rolls.size + 1, at, total),
  )
  if is_behind(vehicles, rolls.size, at, 0) {
    open_die_in(procession, rolls, at, 0, total)
  } else {
    ways = ways_in(vehicles, rolls, at, 0, total)
    prove every face in die { ways_in(vehicles, rolls + [face], at, 0, total) == ways } by {
      idle_die_in(procession, rolls, face, at, 0, total)
    }

    sum_bounds(die, face => ways_in(vehicles, rolls + [face], at, 0, total), ways, ways)
  }
}

// No count is negative or more than all the throws, and nothing beats perfect rolls.

pub proof fn counts_are_bounded(
  procession: Procession,
  rolls: [Int],
  at: Int,
  from: Int,
  total: Int,
) {
  spec vehicles = procession.vehicles

  require rolls.size <= vehicles.size, 0 <= from < vehicles.size, every roll in rolls { roll >= 1 }
  decreases vehicles.size - rolls.size

  claim 0 <= ways_in(vehicles, rolls, at, from, total) <= all_throws(vehicles, rolls.size)
  claim 0 <= ways_out(vehicles, rolls, from, total) <= all_throws(vehicles, rolls.size)

  if rolls.size == vehicles.size {
    one_throw_counts_once(vehicles, rolls, at, from, total)
    one_throw_sends_once(vehicles, rolls, from, total)
    return
  }

  die = faces(vehicles[rolls.size])
  most = all_throws(vehicles, rolls.size + 1)
  prove every face in die {
    0 <= ways_in(vehicles, rolls + [face], at, from, total) <= most
      and 0 <= ways_out(vehicles, rolls + [face], from, total) <= most
  } by {
    counts_are_bounded(procession, rolls + [face], at, from, total)
  }

  counts_are_bounded(procession, rolls + [1], at, from, total)
  if is_behind(vehicles, rolls.size, at, from) {
    open_die_in(procession, rolls, at, from, total)
    sum_bounds(die, face => ways_in(vehicles, rolls + [face], at, from, total), 0, most)
  } else {
    idle_die_in(procession, rolls, 1, at, from, total)
  }

  if from == rolls.size or is_behind(vehicles, rolls.size, from, 0) {
    open_die_out(procession, rolls, from, total)
    sum_bounds(die, face => ways_out(vehicles, rolls + [face], from, total), 0, most)
  } else {
    idle_die_out(procession, rolls, 1, from, total)
  }
}

pub proof fn none_beyond_best(vehicles: [Vehicle], at: Int, from: Int, total: Int) {
  require from >= 0, total > best_pull(vehicles, at, from)
  decreases (layers_behind(vehicles, at), 0, vehicles.size - from, 1)
  claim ways_in(vehicles, [], at, from, total) == 0

  if from >= vehicles.size { return }
  none_beyond_best(vehicles, at, from + 1, total)
  if not is_hooked(vehicles, from, at) { return }
  prove every others in range_list(0, total + 1) {
    ways_in(vehicles, [], at, from + 1, others) * ways_out(vehicles, [], from, total - others) == 0
  } by {
    if others > best_pull(vehicles, at, from + 1) {
      none_beyond_best(vehicles, at, from + 1, others)
    } else {
      none_sent_beyond_best(vehicles, from, total - others)
    }
  }
}

pub spec fn best_sent(vehicles: [Vehicle], at: Int) -> Int {
  vehicle = vehicles.get(at) else return 0
  sends(vehicle, best_pull(vehicles, at, 0), sides(vehicle))
}

pub proof fn none_sent_beyond_best(vehicles: [Vehicle], at: Int, total: Int) {
  require 0 <= at < vehicles.size, total > best_sent(vehicles, at)
  decreases (layers_behind(vehicles, at), 1, 0, 0)
  claim ways_out(vehicles, [], at, total) == 0

  vehicle = vehicles[at]
  prove every received in range_list(0, total + vehicle.depth() + vehicle.slack + 1) {
    ways_in(vehicles, [], at, 0, received) * faces_sending(vehicle, [], at, received, total) == 0
  } by {
    if received > best_pull(vehicles, at, 0) {
      none_beyond_best(vehicles, at, 0, received)
    } else {
      prove faces_sending(vehicle, [], at, received, total) == 0
    }
  }
}

spec fn are_faces(vehicles: [Vehicle], rolls: [Int]) -> Bool {
  rolls.size <= vehicles.size and every at, roll in rolls { 1 <= roll <= sides(vehicles[at]) }
}

pub proof fn nothing_beats_the_best(vehicles: [Vehicle], rolls: [Int], at: Int, from: Int) {
  require rolls.size <= vehicles.size, from >= 0
  require every i, roll in rolls { roll <= max(1, vehicles[i].machine().sides()) }
  decreases (layers_behind(vehicles, at), vehicles.size - from)
  claim pull_on(vehicles, rolls, at, from) <= best_pull(vehicles, at, from)
  claim if every i, vehicle in vehicles { rolls.get(i) == max(1, vehicle.machine().sides()) } {
    pull_on(vehicles, rolls, at, from) == best_pull(vehicles, at, from)
  }

  if from < vehicles.size {
    nothing_beats_the_best(vehicles, rolls, at, from + 1)
    if is_hooked(vehicles, from, at) { nothing_beats_the_best(vehicles, rolls, from, 0) }
  }
}

// Every throw reaches 0, none passes the best, and each step between loses those that give just
// that.
pub proof fn reaching_by_steps(vehicles: [Vehicle], rolls: [Int], at: Int, least: Int) {
  require are_faces(vehicles, rolls)
  decreases vehicles.size - rolls.size

  spec reaching = throws_reaching(vehicles, rolls, rolls.size, at, least)
  claim if least <= 0 { reaching == all_throws(vehicles, rolls.size) }
  claim if least > best_pull(vehicles, at, 0) { reaching == 0 }
  claim reaching
    == throws_giving(vehicles, rolls, rolls.size, at, least)
      + throws_reaching(vehicles, rolls, rolls.size, at, least + 1)

  if rolls.size == vehicles.size {
    nothing_beats_the_best(vehicles, rolls, at, 0)
    return
  }

  (die, next) = (faces(vehicles[rolls.size]), rolls.size + 1)
  rest = all_throws(vehicles, next)
  prove every face in die {
    count = throws_reaching(vehicles, rolls + [face], next, at, least)
    (least > 0 or count == rest)
      and (least <= best_pull(vehicles, at, 0) or count == 0)
      and count
        == throws_giving(vehicles, rolls + [face], next, at, least)
          + throws_reaching(vehicles, rolls + [face], next, at, least + 1)
  } by {
    reaching_by_steps(vehicles, rolls + [face], at, least)
  }

  if least <= 0 {
    sum_bounds(die, face => throws_reaching(vehicles, rolls + [face], next, at, least), rest, rest)
  }
}
