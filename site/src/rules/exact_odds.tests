// A plain model of the odds, from the handbook's rules. It counts in integers, and shares no code
// with the forecast, so it also covers processions that have too many throws for the proof.
import ./odds { Odds }
import ./procession { Vehicle }

fn need(vehicle: Vehicle) -> Int {
  if vehicle.state is :stuck(depth) { depth } else { 0 }
}

// How many throws of the dice behind a vehicle give each pull on it.
fn pulls_on(vehicles: [Vehicle], at: Int) -> Map<Int, i128> {
  var totals = Map<Int, i128>()
  totals[0] = 1
  for from, rescuer in vehicles {
    if rescuer.tows != at { continue }
    var with_it = Map<Int, i128>()
    for sent, its_ways in pulls_from(vehicles, from) {
      for total, ways in totals { with_it.get_or_insert(total + sent, 0) += ways * its_ways }
    }

    totals = with_it
  }

  totals
}

fn pulls_from(vehicles: [Vehicle], at: Int) -> Map<Int, i128> {
  machine = vehicles[at]
  sides = machine.kind.sides + if machine.fitting == :big_engine { 2 } else { 0 }
  var totals = Map<Int, i128>()
  for received, ways in pulls_on(vehicles, at) {
    left_over = received - need(machine)
    for roll in 1..=sides {
      sent = if left_over < 0 { 0 } else { max(0, left_over + roll - machine.slack) }
      totals.get_or_insert(sent, 0) += ways
    }
  }

  totals
}

// The throws of the dice behind a vehicle: how many give each pull on it, how many there are in
// all, and how many free it.
pub data Tally { pulls: Map<Int, i128>, throws: i128, wins: i128, best_pull: Int }

pub fn tally(vehicles: [Vehicle], at: Int) -> Tally {
  pulls = pulls_on(vehicles, at)
  var throws: i128 = 0, wins: i128 = 0, best_pull = 0
  for total, ways in pulls {
    throws += ways
    best_pull = max(best_pull, total)
    if total >= need(vehicles[at]) { wins += ways }
  }

  Tally { pulls, throws, wins, best_pull }
}

// The vehicle that an offer is about, what it would lack on perfect rolls, and how often it's
// freed.
pub data Prospect { at: Size, lack: Int, wins: i128, throws: i128 }

// Follows a line inward from `at`, to the first vehicle that no throw frees, or else to its end.
pub fn prospect(vehicles: [Vehicle], at: Size) -> Prospect {
  Tally { throws, wins, best_pull, .. } = tally(vehicles, at)
  if wins > 0 and vehicles[at].tows is some(towed) { return prospect(vehicles, towed) }
  Prospect { at, lack: max(0, need(vehicles[at]) - best_pull), wins, throws }
}

// Checks all that the page shows of these odds: the percent, how far short, and the chart's bars.
pub fn expect_exact_odds(odds: Odds, vehicles: [Vehicle], at: Int) {
  Tally { pulls, throws, wins, best_pull } = tally(vehicles, at)
  expect odds.ways.size == best_pull + 1
  expect odds.shortfall() == max(0, need(vehicles[at]) - best_pull)
  expect is_fair(odds.percent(), wins, throws)
  expect (odds.chance() - F64(wins) / F64(throws)).abs() <= 1e-12
  for total, ways in odds.ways {
    expect (ways - F64(pulls.get(total) else 0)).abs() <= 1e-12 * ways
  }
}

pub fn is_fair(shown: Str, wins: i128, throws: i128) -> Bool {
  match shown {
    "0%" => wins == 0
    "100%" => wins == throws
    "<1%" => wins > 0 and 200 * wins <= throws
    ">99%" => wins < throws and 200 * wins >= 199 * throws
    else => {
      percent = shown.strip_suffix("%")?.to_int() else return false
      (200 * wins - 2 * i128(percent) * throws).abs() <= throws
    }
  }
}
