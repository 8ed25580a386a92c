// What the odds have to be: a count of all the throws of the dice. Nothing here ever runs.
import ./procession { Procession, Vehicle, is_on_line }
import ./pull { Effort }

part proofs/throws

// A vehicle that tows nothing never rolls, so its die has just one side that matters.
pub spec fn sides(vehicle: Vehicle) -> Int {
  claim result >= 1

  if vehicle.tows is none { 1 } else { max(1, vehicle.kind.sides) }
}

pub spec fn faces(vehicle: Vehicle) -> [Int] { range_list(1, sides(vehicle) + 1) }

// How many ways the dice can fall, for the vehicles at `from` and later.
pub spec fn all_throws(vehicles: [Vehicle], from: Int) -> Int {
  decreases vehicles.size - from
  claim result >= 1

  vehicle = vehicles.get(from) else return 1
  sides(vehicle) * all_throws(vehicles, from + 1)
}

pub spec fn sends(vehicle: Vehicle, received: Int, roll: Int) -> Int {
  if received < vehicle.depth() {
    0
  } else {
    max(0, received - vehicle.depth() + roll - vehicle.slack)
  }
}

// The pull that one throw puts on the vehicle at `at`, by way of its rescuers at `from` and later.
pub spec fn pull_on(vehicles: [Vehicle], rolls: [Int], at: Int, from: Int) -> Int {
  decreases vehicles.size - from
  claim result >= 0

  vehicle = vehicles.get(from) else return 0
  others = pull_on(vehicles, rolls, at, from + 1)
  if vehicle.tows != at { return others }
  others + sends(vehicle, pull_on(vehicles, rolls, from, from + 1), rolls.get(from) else 0)
}

// The odds and the real pull agree on what reaches each vehicle, and on who comes free.
pub proof fn pull_on_is_what_resolve_gives(
  procession: Procession,
  rolls: [u8],
  efforts: [Effort],
  at: Int,
) {
  require pull.is_resolved(procession.vehicles, rolls, efforts), 0 <= at < efforts.size

  spec reaching = pull_on(procession.vehicles, rolls.map(roll => Int(roll)), at, 0)
  claim efforts[at].received == reaching
  claim if procession.vehicles[at].state is :stuck(depth) {
    efforts[at].is_free == (reaching >= depth)
  }

  later_efforts_add_up(procession, rolls, efforts, at, 0)
}
