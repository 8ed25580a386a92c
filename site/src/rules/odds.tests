import ./tangles { Step, chain, spot, tangle }

fn every_throw(procession: Procession) -> List<List<u8>> {
  var throws: List<List<u8>> = [[0]]
  for vehicle in procession.vehicles[1..] {
    faces = List.filled_by(vehicle.kind.sides, face => u8(face + 1))
    throws = throws.flat_map(earlier => faces.map(face => earlier + [face]))
  }

  throws
}

// Plays out every throw by the game's own rules, and compares the count with the forecast.
fn expect_true_odds(procession: Procession) {
  outcomes = every_throw(procession).map(rolls => pull.resolve(procession, rolls))
  for at, odds in forecast(procession) {
    if not procession.vehicles[at].is_stuck() { continue }
    wins = outcomes.count(efforts => efforts[at].is_free)
    expect odds.wins() * F64(outcomes.size) == F64(wins) * odds.throws()
    expect (odds.shortfall() > 0) == (wins == 0)
    for total, ways in odds.ways {
      count = outcomes.count(efforts => efforts[at].received == total)
      expect ways * F64(outcomes.size) == F64(count) * odds.throws()
    }
  }
}

test "the forecast is exactly what playing out every throw gives" (steps: List<Step>) {
  set_time_limit(120s)
  expect_true_odds(tangle(steps, 3))
}

test "the forecast is exact for a procession that forks twice" {
  var procession = chain()
  procession.hook(:quad, spot(3), false, 1)
  procession.hook(:quad, spot(1), false, 0)
  expect_true_odds(procession)
}

test "the chance includes the help of a machine that's freed on the way" {
  var procession = Procession(spot(0), 5)
  procession.hook(:pickup, spot(1), false, 0)
  procession.settle([false, true], 1)
  procession.hook(:quad, spot(2), false, 1)

  // The quad can't make 6 alone. Its 2, 3 or 4 frees the pickup, which then needs 6, 5 or 4.
  odds = forecast(procession)
  expect (odds[0].wins(), odds[0].throws()) == (6.0, 24.0)
  expect odds[..2].map(it => it.percent()) == ["25%", "75%"]
}

test "rounding never makes a gamble look certain" {
  expect Odds { ways: [999.0, 1.0], depth: 1 }.percent() == "<1%"
  expect Odds { ways: [1.0, 999.0], depth: 1 }.percent() == ">99%"
  expect Odds { ways: [1.0, 1.0e30], depth: 1 }.percent() == ">99%"
  expect Odds { ways: [1.0, 2.0], depth: 1 }.percent() == "67%"
  expect Odds { ways: [0.0, 2.0], depth: 1 }.percent() == "100%"
  expect Odds { ways: [1.0], depth: 9 }.percent() == "0%"
}

test "a bog full of tanks can be forecast" {
  var procession = Procession(spot(0), 410)
  for _ in 0..39 { procession.hook(:hired_tank, spot(1), false, 0) }

  // The totals of 39 d20s are symmetrical about 409.5.
  expect forecast(procession)[0].percent() == "50%"
}
