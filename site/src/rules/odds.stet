// The chance that a pull frees each vehicle. It's counted over every way that the dice can fall.
import ./procession { Procession, Vehicle }
import ./pull

// `ways[n]` is how many throws of the dice put a pull of n on a vehicle. The counts are floats
// because a long procession has more throws than an Int can hold.
pub data Odds { ways: List<F64>, depth: Int }

pub fn Odds.throws(self) -> F64 { @ways.sum() }

pub fn Odds.wins(self) -> F64 { @ways[min(@depth, @ways.size)..].sum() }

pub fn Odds.losses(self) -> F64 { @ways[..min(@depth, @ways.size)].sum() }

pub fn Odds.chance(self) -> F64 { @wins() / @throws() }

// How far even the best throw falls short, or 0 if it's enough.
pub fn Odds.shortfall(self) -> Int { max(0, @depth - (@ways.size - 1)) }

// The nearest whole percent, except that only a sure thing is called 0% or 100%.
pub fn Odds.percent(self) -> Text {
  match (100.0 * @wins() / @throws()).round().to_int_clamped(0, 100) {
    0 if @wins() > 0.0 => "<1%"
    100 if @losses() > 0.0 => ">99%"
    percent => "{percent}%"
  }
}

fn tally(edit ways: List<F64>, total: Size, count: F64) {
  if total >= ways.size { ways.grow_by(total + 1 - ways.size, 0.0) }
  ways[total] += count
}

// The ways for two lines to add up. They share no dice, since each machine has just one line.
fn combine(first: [F64], second: [F64]) -> List<F64> {
  var ways = List<F64>()
  for a, ways_of_a in first {
    for b, ways_of_b in second { tally(edit ways, a + b, ways_of_a * ways_of_b) }
  }

  ways
}

// The ways for a machine to pull, given the ways for it to be pulled.
fn ways_to_send(vehicle: Vehicle, ways_to_receive: [F64]) -> List<F64> {
  var ways = List<F64>()
  for received, count in ways_to_receive {
    for roll in 1..=vehicle.kind.sides {
      sent = if received < vehicle.depth() { 0 } else { pull.passed_on(vehicle, received, roll) }
      tally(edit ways, sent, count)
    }
  }

  ways
}

// The odds for each vehicle of a procession, with the help of the machines freed along the way.
pub fn forecast(procession: Procession) -> List<Odds> {
  var odds = procession.vehicles.map(vehicle => Odds { ways: [1.0], depth: vehicle.depth() })
  for at, vehicle in reverse procession.vehicles {
    towed = vehicle.tows else continue
    odds[towed].ways = combine(odds[towed].ways, ways_to_send(vehicle, odds[at].ways))
  }

  odds
}
