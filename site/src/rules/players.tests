// Whole seasons, played by simple strategies.
import json
import random
import ./dealer { Purchase }
import ./exact_odds { expect_exact_odds }
import ./machines { Fitting, Kind }
import ./odds
import ./openings { give_up_without_dealer }
import ./rescue { Placement }
import ./season { Move, Season }

fn chance(season: Season) -> F64 {
  procession = season.rescue.procession
  odds.forecast(procession)[procession.leads()[0]].chance()
}

fn chance_after(take season: Season, placement: Placement) -> F64 {
  season.play(:send(placement))
  chance(season)
}

// Sends whichever of these machines helps most, until there's nowhere left to hook one.
fn send_best(edit season: Season, kinds: [Kind]) {
  loop {
    choices = kinds.flat_map(kind => season.placements(kind))
    best = choices.max_by(placement => chance_after(season, placement)) else return
    season.play(:send(best))
  }
}

fn expect_tidy(season: Season) {
  present = season.rescue.present()
  for vehicle in present {
    expect present.count(other => other.spot == vehicle.spot) == 1
    expect vehicle.kind.is_hired() or present.count(other => other.kind == vehicle.kind) == 1
  }

  expect season.rescue.procession.positions().all(at => season.rescue.spare_eyes(at) >= 0)
}

data Record { profit: Int = 0, pulls: Int = 0, wins: Int = 0, promised_wins: F64 = 0.0 }

// Plays a season with these machines, and gives up on a job after `patience` pulls.
fn play_season(seed: u32, kinds: [Kind], patience: Int, edit record: Record) {
  var season = Season(seed)
  while season.stage != :finished {
    send_best(edit season, kinds)
    if season.allows(:pull) and season.account.pulls < patience {
      lead = season.rescue.procession.leads()[0]
      record.promised_wins += chance(season)
      record.pulls += 1
      season.play(:pull)
      if season.rescue.procession.vehicles[lead].state == :gone { record.wins += 1 }
      expect_tidy(season)
    } else {
      season.play(:abandon)
      season.play(:move_on)
    }
  }

  record.profit += season.profit()
}

fn play_seasons(count: u32, kinds: [Kind], patience: Int) -> Record {
  var record = Record {}
  for seed in 0..count { play_season(seed, kinds, patience, edit record) }
  record
}

test "pulls succeed about as often as the forecast says" {
  set_time_limit(120s)
  record = play_seasons(60, machines.fleet, 9)
  expect (F64(record.wins) - record.promised_wins).abs() < 0.05 * F64(record.pulls)
}

test "going back for sunk machines beats walking away at the first failure" {
  set_time_limit(120s)
  expect play_seasons(20, machines.fleet, 9).profit > play_seasons(20, machines.fleet, 1).profit
}

// A careless player, who mostly sends and pulls, and so builds long processions.
fn careless_move(season: Season, edit whim: random.Rng) -> Move {
  if season.stage != :working { return :move_on }
  kinds = machines.fleet + machines.for_hire
  loop {
    move: Move = match whim.below(40) {
      0 => :abandon
      1..=3 => :recall(whim.below(season.rescue.procession.vehicles.size))
      4..=19 => :pull
      else => :send(whim.choice(season.placements(kinds[whim.below(kinds.size)])) else continue)
    }

    if season.allows(move) { return move }
  }
}

// Any purchase at all, so many are refused.
fn any_purchase(edit whim: random.Rng) -> Purchase {
  kind = Kind.all[whim.below(Kind.all.size)]
  if whim.chance(0.5) { :replacement(kind) } else { :fitting(kind, Fitting.all[whim.below(4)]) }
}

// A careless player who also visits the dealer, and tries deals that the rules refuse.
fn spendthrift_move(played: Season, edit whim: random.Rng) -> Move {
  if played.stage == :at_dealer {
    return match whim.below(60) {
      0 => :start_job
      1..=40 => :buy(any_purchase(edit whim))
      else => :take_back(any_purchase(edit whim))
    }
  }

  match careless_move(played, edit whim) {
    :abandon => :abandon_for_scrap
    :move_on if not played.is_last_job() => :visit_dealer
    move => move
  }
}

// A careless player who also moves a line whenever the whim takes them.
fn restless_move(played: Season, edit whim: random.Rng) -> Move {
  line_moves = played.rescue.procession.positions()
    .flat_map(machine => played.other_hooks(machine).map(towed => Move.move_line(machine, towed)))
  if whim.chance(0.4) and whim.choice(line_moves) is some(chosen) { return chosen }
  careless_move(played, edit whim)
}

// Each move that a player tries, from the start of a season to its end.
fn whole_season(seed: u32, player: fn(Season, edit random.Rng) -> Move) -> List<Move> {
  var played = Season(seed), whim = random.new(seed), moves = List<Move>()
  while played.stage != :finished {
    move = player(played, edit whim)
    played.play(move)
    moves.push(move)
  }

  moves
}

pub fn careless_season(seed: u32) -> List<Move> { whole_season(seed, careless_move) }

pub fn spendthrift_season(seed: u32) -> List<Move> { whole_season(seed, spendthrift_move) }

pub fn restless_season(seed: u32) -> List<Move> { whole_season(seed, restless_move) }

// Few careless seasons have several chains at once, so this replays the third job until one does.
pub fn careless_stragglers(seed: u32) -> List<Move> {
  var whim = random.new(seed)
  loop {
    var moves = give_up_without_dealer(2)
    var played = season.replay(seed, moves).season
    while played.stage == :working and moves.size < 30 {
      move = careless_move(played, edit whim)
      played.play(move)
      moves.push(move)
      if played.rescue.procession.leads().size > 1 { return moves }
    }
  }
}

// The proofs don't rule out a panic, so this also looks for a legal move that causes one.
test "a careless season is shown the true odds before each pull" (seed: u32) {
  set_time_limit(120s)
  var played = Season(seed)
  for move in careless_season(seed) {
    procession = played.rescue.procession
    if move == :pull {
      forecast = odds.forecast(procession)
      for lead in procession.leads() {
        expect_exact_odds(forecast[lead], procession.vehicles, lead)
      }

      expect played.rescue.is_hopeless()
        == procession.leads().all(lead => forecast[lead].percent() == "0%")
    }

    played.play(move)
  }
}

test "a careless season's moves are read back as they were saved" (seed: u32) {
  set_time_limit(120s)
  moves = careless_season(seed)
  expect json.decode<List<Move>>(json.encode(moves)) == moves
}

// A save is a seed and its moves. If this fails, then the dice, a map or a rule has changed, and
// seasons that are under way will change too.
test "seasons end as they always have" {
  expect [1, 2, 3, 4, 5].map(
    seed => season.replay(u32(seed), careless_season(u32(seed))).season.profit()
  ) == [-67290, -26660, -90950, -18550, -17420]
}
