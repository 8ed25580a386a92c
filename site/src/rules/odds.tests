import random
import ./exact_odds { expect_exact_odds, is_fair }
import ./ground
import ./jobs
import ./tangles { Link, Step, chain, move_a_line, pile_up, reversed_chain, spot, tangle }

fn every_throw(procession: Procession) -> List<List<u8>> {
  var throws: List<List<u8>> = [[0]]
  for vehicle in procession.vehicles[1..] {
    faces = List.filled_by(vehicle.machine().sides(), face => u8(face + 1))
    throws = throws.flat_map(earlier => faces.map(face => earlier + [face]))
  }

  throws
}

// Plays out every throw by the game's own rules, and compares the count with the forecast.
fn expect_true_odds(procession: Procession) {
  outcomes = every_throw(procession).map(rolls => pull.resolve(procession, rolls))
  for at, odds in forecast(procession) {
    if not procession.vehicles[at].is_stuck() { continue }
    wins = outcomes.count(efforts => efforts[at].is_free)
    expect odds.wins() * F64(outcomes.size) == F64(wins) * odds.throws()
    expect (odds.shortfall() > 0) == (wins == 0)
    for total, ways in odds.ways {
      count = outcomes.count(efforts => efforts[at].received == total)
      expect ways * F64(outcomes.size) == F64(count) * odds.throws()
    }
  }
}

test "the forecast is exactly what playing out every throw gives" (steps: List<Step>) {
  set_time_limit(120s)
  expect_true_odds(tangle(steps, 3))
}

test "the forecast is exact for a procession that forks twice" {
  var procession = chain()
  procession.hook(:quad, spot(3), false, 1)
  procession.hook(:quad, spot(1), false, 0)
  expect_true_odds(procession)
}

test "the forecast is exact when a machine tows one that arrived after it" {
  expect_true_odds(reversed_chain())
}

const most_machines = 26

test "no bog has land for more machines than the odds are tested with" {
  land = jobs.all.map(job => ground.spots.count(it => job.terrain.at(it).takes_machines()))
  expect land.max() == most_machines + 1
}

// So many machines have far more throws than a float can count exactly.
test "long processions have the odds of the plain model" (
  depth: u8,
  links: [Link; most_machines],
  size: u8,
) {
  set_time_limit(120s)
  procession = pile_up(depth, links[..most_machines - Int(size % 23)])
  for at, odds in forecast(procession) { expect_exact_odds(odds, procession.vehicles, at) }
}

test "long processions have the odds of the plain model once their lines have moved" (
  depth: u8,
  links: [Link; most_machines],
  choices: [u8; 12],
) {
  set_time_limit(120s)
  var procession = pile_up(depth, links)
  for choice in choices { move_a_line(edit procession, choice) }
  for at, odds in forecast(procession) { expect_exact_odds(odds, procession.vehicles, at) }
}

test "with real dice, each of twelve machines comes free about as often as was forecast" {
  set_time_limit(120s)
  var dice = random.new(each(0..6))
  links = List.filled_by(12, at => Link {
    kind: u8(dice.below(9)),
    is_long: dice.chance(0.3),
    choice: u8(dice.below(3)),
    sinks: at < 9,
  })

  procession = pile_up(20, links)
  outcomes =
    List.filled_by(4000, _ => pull.resolve(procession, pull.throw_dice(procession, edit dice)))
  for at, odds in forecast(procession) {
    // That's nearly four standard deviations, at worst.
    expect (F64(outcomes.count(efforts => efforts[at].is_free)) / 4000.0 - odds.chance()).abs()
      < 0.03
  }
}

test "every chance out of up to 240 throws is shown as its nearest percent" {
  for all in 1..=240 {
    for wins in 0..=all {
      expect is_fair(Odds { ways: [F64(all - wins), F64(wins)], depth: 1 }.percent(), wins, all)
    }
  }
}

test "the chance includes the help of a machine that's freed on the way" {
  var procession = Procession(spot(0), 5)
  procession.hook(:pickup, spot(1), false, 0)
  procession.settle([false, true], 1)
  procession.hook(:quad, spot(2), false, 1)

  // The quad can't make 6 alone. Its 2, 3 or 4 frees the pickup, which then needs 6, 5 or 4.
  odds = forecast(procession)
  expect (odds[0].wins(), odds[0].throws()) == (6.0, 24.0)
  expect odds[..2].map(it => it.percent()) == ["25%", "75%"]
}

test "rounding never makes a gamble look certain" {
  expect Odds { ways: [999.0, 1.0], depth: 1 }.percent() == "<1%"
  expect Odds { ways: [1.0, 999.0], depth: 1 }.percent() == ">99%"
  expect Odds { ways: [1.0, 1.0e30], depth: 1 }.percent() == ">99%"
  expect Odds { ways: [1.0, 2.0], depth: 1 }.percent() == "67%"
  expect Odds { ways: [0.0, 2.0], depth: 1 }.percent() == "100%"
  expect Odds { ways: [1.0], depth: 9 }.percent() == "0%"
}

test "a bog full of tanks can be forecast" {
  var procession = Procession(spot(0), 410)
  for _ in 0..39 { procession.hook(:hired_tank, spot(1), false, 0) }

  // The totals of 39 d20s are symmetrical about 409.5.
  expect forecast(procession)[0].percent() == "50%"
}
