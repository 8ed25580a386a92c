// What the odds have to be: a count of all the throws of the dice. Nothing here ever runs.
import ./procession { Procession, Vehicle, rank }
import ./pull { Effort }

part proofs/throws

// A vehicle that tows nothing never rolls, so its die has just one side that matters.
pub spec fn sides(vehicle: Vehicle) -> Int {
  claim result >= 1

  if vehicle.tows is none { 1 } else { max(1, vehicle.machine().sides()) }
}

pub spec fn faces(vehicle: Vehicle) -> [Int] { range_list(1, sides(vehicle) + 1) }

// How many ways the dice can fall, for the vehicles at `from` and later.
pub spec fn all_throws(vehicles: [Vehicle], from: Int) -> Int {
  decreases vehicles.size - from
  claim result >= 1

  vehicle = vehicles.get(from) else return 1
  sides(vehicle) * all_throws(vehicles, from + 1)
}

pub spec fn sends(vehicle: Vehicle, received: Int, roll: Int) -> Int {
  if received < vehicle.depth() {
    0
  } else {
    max(0, received - vehicle.depth() + roll - vehicle.slack)
  }
}

// Whether the machine at `from` tows the vehicle at `at`. In a procession, the ranks always agree.
pub spec fn is_hooked(vehicles: [Vehicle], from: Int, at: Int) -> Bool {
  vehicles.get(from)?.tows == at and rank(vehicles, at) < rank(vehicles, from)
}

// No chain behind a vehicle is longer than this, so going outward along the lines comes to an end.
spec fn layers_behind(vehicles: [Vehicle], at: Int) -> Int {
  claim result >= 0

  vehicles.size - rank(vehicles, at)
}

// The pull that one throw puts on the vehicle at `at`, by way of its rescuers at `from` and later.
pub spec fn pull_on(vehicles: [Vehicle], rolls: [Int], at: Int, from: Int) -> Int {
  decreases (layers_behind(vehicles, at), vehicles.size - from)
  claim result >= 0

  vehicle = vehicles.get(from) else return 0
  others = pull_on(vehicles, rolls, at, from + 1)
  if not is_hooked(vehicles, from, at) { return others }
  others + sends(vehicle, pull_on(vehicles, rolls, from, 0), rolls.get(from) else 0)
}

// The pull that perfect rolls would give.
pub spec fn best_pull(vehicles: [Vehicle], at: Int, from: Int) -> Int {
  pull_on(vehicles, vehicles.map(vehicle => sides(vehicle)), at, from)
}

// The odds and the real pull agree on what reaches each vehicle, and on who comes free.
pub proof fn pull_on_is_what_resolve_gives(
  procession: Procession,
  rolls: [u8],
  efforts: [Effort],
  at: Int,
) {
  require pull.is_resolved(procession.vehicles, rolls, efforts), 0 <= at < efforts.size

  spec reaching = pull_on(procession.vehicles, rolls.map(roll => Int(roll)), at, 0)
  claim efforts[at].received == reaching
  claim if procession.vehicles[at].state is :stuck(depth) {
    efforts[at].is_free == (reaching >= depth)
  }

  later_efforts_add_up(procession, rolls, efforts, at, 0)
}

// Plays out every throw of the dice at `from` and later, and counts those that put `total` on the
// vehicle at `at`. The earlier dice show `rolls`.
pub spec fn throws_giving(
  vehicles: [Vehicle],
  rolls: [Int],
  from: Int,
  at: Int,
  total: Int,
) -> Int {
  decreases vehicles.size - from

  next = vehicles.get(from) else return Int(pull_on(vehicles, rolls, at, 0) == total)
  faces(next).sum(face => throws_giving(vehicles, rolls + [face], from + 1, at, total))
}

// In the same way, this counts the throws that put `least` or more on it.
pub spec fn throws_reaching(
  vehicles: [Vehicle],
  rolls: [Int],
  from: Int,
  at: Int,
  least: Int,
) -> Int {
  decreases vehicles.size - from

  next = vehicles.get(from) else return Int(pull_on(vehicles, rolls, at, 0) >= least)
  faces(next).sum(face => throws_reaching(vehicles, rolls + [face], from + 1, at, least))
}

// Whether the pull of `machine` reaches `at` by way of a rescuer at `from` or later.
pub spec fn is_behind(vehicles: [Vehicle], machine: Int, at: Int, from: Int) -> Bool {
  decreases rank(vehicles, machine)
  claim if result {
    from < vehicles.size and rank(vehicles, machine) > rank(vehicles, at)
  }

  towed = vehicles.get(machine)?.tows else return false
  is_hooked(vehicles, machine, towed)
    and if towed == at { machine >= from } else { is_behind(vehicles, towed, at, from) }
}

// How many ways the dice at `from` and later can fall, of those that have no bearing on `at`.
pub spec fn idle_throws(vehicles: [Vehicle], at: Int, from: Int) -> Int {
  decreases vehicles.size - from
  claim result >= 1

  vehicle = vehicles.get(from) else return 1
  later = idle_throws(vehicles, at, from + 1)
  if is_behind(vehicles, from, at, 0) { later } else { sides(vehicle) * later }
}

// Counts a line at a time, and only over the dice that are behind `at`. The first dice have already
// been thrown, and show `rolls`.
pub spec fn ways_in(vehicles: [Vehicle], rolls: [Int], at: Int, from: Int, total: Int) -> Int {
  count_ways_in(vehicles, rolls, at, layers_behind(vehicles, at), from, total)
}

// The ways for the machine at `at` to send `total` down its line.
pub spec fn ways_out(vehicles: [Vehicle], rolls: [Int], at: Int, total: Int) -> Int {
  count_ways_out(vehicles, rolls, at, layers_behind(vehicles, at), total)
}

// These two are passed the layers behind `at`, since a recursion inside a sum can only be shown to
// end by a measure that calls nothing.
spec fn count_ways_in(
  vehicles: [Vehicle],
  rolls: [Int],
  at: Int,
  layers: Int,
  from: Int,
  total: Int,
) -> Int {
  require layers >= 0
  decreases layers * (vehicles.size + 2) + vehicles.size - from

  vehicle = vehicles.get(from) else return Int(total == 0)
  its_layers = layers_behind(vehicles, from)
  if vehicle.tows != at or its_layers >= layers {
    return count_ways_in(vehicles, rolls, at, layers, from + 1, total)
  }

  range_list(0, total + 1).sum(
    others => count_ways_in(vehicles, rolls, at, layers, from + 1, others)
      * count_ways_out(vehicles, rolls, from, its_layers, total - others)
  )
}

spec fn count_ways_out(vehicles: [Vehicle], rolls: [Int], at: Int, layers: Int, total: Int) -> Int {
  require layers >= 0
  decreases layers * (vehicles.size + 2) + vehicles.size + 1

  vehicle = vehicles.get(at) else return 0
  range_list(0, total + vehicle.depth() + vehicle.slack + 1).sum(
    received => count_ways_in(vehicles, rolls, at, layers, 0, received)
      * faces_sending(vehicle, rolls, at, received, total)
  )
}

pub spec fn faces_sending(
  vehicle: Vehicle,
  rolls: [Int],
  at: Int,
  received: Int,
  total: Int,
) -> Int {
  claim result >= 0

  if 0 <= at < rolls.size { return Int(sends(vehicle, received, rolls[at]) == total) }
  faces(vehicle).sum(face => Int(sends(vehicle, received, face) == total))
}

// Counting a line at a time gives the same odds as playing out every throw. The idle dice multiply
// the count for each total by the same number.
pub proof fn lines_count_every_throw(procession: Procession, at: Int, total: Int) {
  spec vehicles = procession.vehicles
  claim throws_giving(vehicles, [], 0, at, total)
    == ways_in(vehicles, [], at, 0, total) * idle_throws(vehicles, at, 0)

  lines_count_the_rest(procession, [], at, total)
}
