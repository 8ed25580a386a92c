// How the dice of one pull travel down the tow lines.
import random
import ./procession { Procession, Vehicle }

// One vehicle's part in a pull.
pub data Effort {
  received: Size = 0,  // The pull that reached it from its rescuers.
  is_free: Bool = false,
  roll: u8 = 0,    // This is 0 if it didn't get to roll.
  sent: Size = 0,  // The pull that it passed on.
  sent_to: Size? = none,
}

// What a free machine passes on. The mud keeps its share of the pull that came in, the machine adds
// its roll to the rest, and a long line loses a little.
pub fn passed_on(vehicle: Vehicle, received: Size, roll: u8) -> Size {
  claim result == max(0, received - vehicle.depth() + roll - vehicle.slack)

  spare = received - vehicle.depth()
  max(0, spare + roll - vehicle.slack)
}

// The odds call this too, so just one place decides who comes free.
pub fn comes_free(vehicle: Vehicle, received: Size) -> Bool {
  vehicle.state is not :gone and received >= vehicle.depth()
}

fn effort_of(vehicle: Vehicle, received: Size, roll: u8) -> Effort {
  if not comes_free(vehicle, received) { return Effort { received } }
  if vehicle.tows is none { return Effort { received, is_free: true } }
  sent = passed_on(vehicle, received, roll)
  Effort { received, is_free: true, roll, sent, sent_to: vehicle.tows }
}

pub spec fn sent_to(efforts: [Effort], at: Int) -> Int {
  efforts.sum(effort => if effort.sent_to == at { effort.sent } else { 0 })
}

// The pull that got as far as it could, at a lead or at a machine that stayed stuck.
spec fn delivered(efforts: [Effort]) -> Int {
  efforts.sum(effort => if effort.sent_to is none { effort.received } else { 0 })
}

spec fn rolled(efforts: [Effort]) -> Int { efforts.sum(effort => Int(effort.roll)) }

// A vehicle comes free if the pull on it matches its depth. Then, and only then, it adds its own
// roll and pulls on whatever it's towing.
spec fn plays_its_part(vehicle: Vehicle, roll: u8, effort: Effort) -> Bool {
  effort.is_free == (vehicle.state != :gone and effort.received >= vehicle.depth())
    and if effort.is_free and vehicle.tows is not none {
      effort.roll == roll
        and effort.sent_to == vehicle.tows
        and effort.sent == max(0, effort.received - vehicle.depth() + roll - vehicle.slack)
    } else {
      effort.roll == 0 and effort.sent == 0 and effort.sent_to is none
    }
}

// Each vehicle has played its part, and was only decided once all its rescuers' pull had reached
// it.
pub spec fn is_resolved(vehicles: [Vehicle], rolls: [u8], efforts: [Effort]) -> Bool {
  efforts.size == vehicles.size and rolls.size == vehicles.size and every at, effort in efforts {
    plays_its_part(vehicles[at], rolls[at], effort) and effort.received == sent_to(efforts, at)
  }
}

// Works out a pull, given what each vehicle's die would show.
pub fn resolve(procession: Procession, rolls: [u8]) -> List<Effort> {
  require rolls.size == procession.vehicles.size
  claim is_resolved(procession.vehicles, rolls, result)

  // No roll counts twice: the lines never deliver more than the dice show.
  claim delivered(result) <= rolled(result)

  var efforts = List.filled(rolls.size, Effort {})
  var arriving = List.filled(rolls.size, Size(0))

  order = procession.outermost_first()
  for turn, at in order {
    invariant every i, effort in efforts {
      if order[..turn].has(i) {
        plays_its_part(procession.vehicles[i], rolls[i], effort)
          and effort.received == sent_to(efforts, i)
      } else {
        effort == Effort {} and arriving[i] == sent_to(efforts, i)
      }
    }

    invariant delivered(efforts) + arriving.sum() <= rolled(efforts)

    effort = effort_of(procession.vehicles[at], replace(edit arriving[at], 0), rolls[at])
    if effort.sent_to is some(towed) { arriving[towed] += effort.sent }
    efforts[at] = effort
  }

  efforts
}

// One draw from 1 to `sides`, and the dice as it leaves them. This is only for claims, which can't
// make a call that edits.
fn draw(take dice: random.Rng, sides: u8) -> (Int, random.Rng)? {
  roll = dice.between(1, max(1, sides))
  (roll, dice)
}

// The dice after a draw for each of the first `count` vehicles.
spec fn dice_after(vehicles: [Vehicle], dice: random.Rng, count: Int) -> random.Rng? {
  if count <= 0 or count > vehicles.size { return dice }
  (try draw(try dice_after(vehicles, dice, count - 1), vehicles[count - 1].machine().sides())).1
}

// Each vehicle in turn gets a fresh draw, with the sides of its own die.
pub spec fn is_thrown(vehicles: [Vehicle], dice: random.Rng, rolls: [u8]) -> Bool {
  rolls.size <= vehicles.size and every at, roll in rolls {
    dice_after(vehicles, dice, at) is some(fresh)
      and draw(fresh, vehicles[at].machine().sides()) is some(drawn)
      and roll == drawn.0
  }
}

// Throws one die for each vehicle. `resolve` ignores those of the machines that don't come free.
pub fn throw_dice(procession: Procession, edit dice: random.Rng) -> List<u8> {
  claim result.size == procession.vehicles.size and is_thrown(procession.vehicles, old dice, result)
  claim every at, roll in result {
    1 <= roll <= max(1, procession.vehicles[at].machine().sides())
  }

  var rolls = List<u8>()
  for at, vehicle in procession.vehicles {
    invariant rolls.size == at and is_thrown(procession.vehicles, old dice, rolls)
    invariant dice_after(procession.vehicles, old dice, at) is some(fresh)
      and identical(fresh, dice)

    rolls.push(u8(dice.between(1, max(1, vehicle.machine().sides()))))
  }

  rolls
}
