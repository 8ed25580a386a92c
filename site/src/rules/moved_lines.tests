// Whole seasons in which lines are moved, beside a plain model of where a line may go.
import json
import ./exact_odds { expect_exact_odds, prospect }
import ./odds
import ./players { restless_season }
import ./procession { Vehicle }
import ./season { Move, Season }

fn has_loop(vehicles: [Vehicle]) -> Bool {
  for start in 0..vehicles.size {
    var at: Size? = start
    for _ in 0..=vehicles.size {
      if at is some(here) { at = vehicles[here].tows }
    }

    if at is not none { return true }
  }

  false
}

// The vehicles after a line has moved, or none if it can't. It makes the move, and then looks for
// what's wrong with the result.
fn model(played: Season, machine: Size, towed: Size) -> List<Vehicle>? {
  var vehicles = played.rescue.procession.vehicles
  (rescuer, target) = (copy vehicles[machine], copy vehicles[towed])
  length = rescuer.spot.distance(target.spot)
  if played.stage != :working or machine == 0 or rescuer.tows == towed { return none }
  if rescuer.state is not :stuck(_) or target.state is not :stuck(_) { return none }
  if length > (if rescuer.kind == :winch { 3 } else { 2 }) { return none }

  is_tight = length == 1 or rescuer.kind == :winch or rescuer.fitting == :cable_drum
  vehicles[machine] = Vehicle { ..rescuer, tows: towed, slack: if is_tight { 0 } else { 2 } }
  room = if towed == 0 { played.rescue.job.eyes } else { target.machine().eyes() }
  if vehicles.count(it => it.tows == towed) > room or has_loop(vehicles) { none } else { vehicles }
}

test "after each pull of a restless season, just the model's lines can move" (seed: u32) {
  set_time_limit(120s)
  var played = Season(seed)
  for move in restless_season(seed) {
    played.play(move)
    if move is :send(_) | :recall(_) | :move_line(_, _) { continue }
    positions = played.rescue.procession.positions()
    for machine in positions {
      expect played.other_hooks(machine)
        == positions.filter(towed => model(played, machine, towed) is not none)
    }
  }
}

test "a line moves as the model's does, for free, and gives the odds that were offered" (
  seed: u32,
) {
  set_time_limit(120s)
  var played = Season(seed)
  for move in restless_season(seed) {
    before = copy played
    played.play(move)
    :move_line(machine, towed) = move else continue
    vehicles = played.rescue.procession.vehicles
    expect model(before, machine, towed) == vehicles
    expect (played.profit(), played.scrap(), played.bill(), played.account.pulls)
      == (before.profit(), before.scrap(), before.bill(), before.account.pulls)

    offered = before.rescue.outlook_of_move(machine, towed)
    expect offered.about == prospect(vehicles, towed).at
      and offered.slack == vehicles[machine].slack
    expect offered.odds == odds.forecast(played.rescue.procession)[offered.about]
    expect_exact_odds(offered.odds, vehicles, offered.about)
  }
}

// If this fails, then the rules for a moved line have changed, and seasons under way will too.
test "seasons with moved lines are read back as they were saved, and end as they always have" {
  var profits = List<Int>()
  for seed in u32(1)..=5 {
    moves = restless_season(seed)
    expect moves.any(move => move is :move_line(machine, towed) and machine < towed)
    expect json.decode<List<Move>>(json.encode(moves)) == moves
    profits.push(season.replay(seed, moves).season.profit())
  }

  expect profits == [-34100, -79260, -4130, -12060, -103060]
}
