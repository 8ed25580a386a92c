import ./openings { send, sunk_pair }

// A tractor's d8 can't shift a truck that's 12 deep, whatever the seed.
const sink_tractor: List<Move> = [send(:tractor, "D3"), :pull]

test "parking is free, and a pull is charged for each parked machine" (seed: u32) {
  var season = replay(seed, [send(:tractor, "D3"), send(:hired_tank, "C2")]).season
  expect (season.profit(), season.bill()) == (0, 540)
  season = replay(seed, sink_tractor + [send(:hired_tank, "C2")]).season
  expect (season.profit(), season.bill()) == (-40, 750)
}

test "your own machine can't be in two places, but there's always another to hire" {
  expect not replay(1, [send(:bulldozer, "D3")]).season.allows(send(:bulldozer, "C2"))
  expect replay(1, [send(:hired_bulldozer, "D3")]).season.allows(send(:hired_bulldozer, "C2"))
}

test "abandoning loses what has sunk for the whole season, and nothing else" (seed: u32) {
  season = replay(seed, sink_tractor + [send(:digger, "C2"), :abandon, :move_on]).season
  expect season.earlier_accounts == [Account { pulls: 1, spent: 40, lost: [:tractor] }]
  expect season.profit() == -540
  expect (season.whereabouts(:tractor), season.whereabouts(:digger)) == (:lost, :available)
  expect season.placements(:tractor).is_empty()
}

test "a season ends after five jobs" {
  var season = Season(1)
  for number in 1..=5 {
    expect season.job_number() == number and not season.allows(:move_on)
    season.play(:abandon)
    season.play(:move_on)
  }

  expect season.stage == :finished and season.accounts().size == 5
  expect not season.allows(:move_on) and not season.allows(:abandon)
}

test "the dealer comes between jobs, and not after the last" {
  var season = Season(1)
  for number in 2..=5 {
    expect not season.allows(:visit_dealer) and not season.allows(:start_job)
    expect season.play(:abandon_for_scrap) and season.play(:visit_dealer)
    expect season.job_number() == number and season.placements(:quad).is_empty()
    expect not season.allows(:abandon_for_scrap) and not season.allows(:move_on)
    expect season.play(:start_job)
  }

  expect season.play(:abandon_for_scrap) and not season.allows(:visit_dealer)
}

test "a saved game with any moves in it can be replayed" (seed: u32, moves: List<Move>) {
  expect replay(seed, moves).season.job_number() <= 5
}

test "leaving out the refused moves gives the same season, with none refused" (
  seed: u32,
  moves: List<Move>,
) {
  first = replay(seed, sink_tractor + moves)
  again = replay(seed, first.moves)
  expect again.moves == first.moves and again.season.accounts() == first.season.accounts()
  expect again.season.rescue.procession == first.season.rescue.procession
  expect again.season.stage == first.season.stage
}

test "each job has fresh dice" {
  var season = Season(1), rolls = Set<u8>()
  for _ in 0..5 {
    season.play(:send(season.placements(:hired_tank)[0]))
    season.play(:pull)
    if season.last_pull is some(report) { rolls.add(report.efforts[1].roll) }
    season.play(:abandon)
    season.play(:move_on)
  }

  expect rolls.size > 1
}

test "a line can't be moved to where it is, or to its own machine" (seed: u32) {
  season = replay(seed, sunk_pair()).season
  expect (season.other_hooks(1), season.other_hooks(2)) == ([2], [1])
}

test "a line can't close a loop, of two machines or of three" (seed: u32) {
  // The pickup's line is long, so that no throw frees the truck.
  sunk: List<Move> = [send(:pickup, "D2"), send(:quad, "C2"), :pull]
  var season = replay(seed, sunk + [:move_line(2, 1)]).season
  expect season.rescue.spare_eyes(2) == 1 and season.other_hooks(1).is_empty()
  expect season.play(send(:winch, "D3", towed: 2)) and season.play(:pull)
  expect season.rescue.spare_eyes(3) == 1 and season.other_hooks(1).is_empty()
  expect season.other_hooks(2) == [0] and season.other_hooks(3) == [0]
}

test "only a sunk machine's line moves, only to a stuck vehicle, and only during a job" {
  var season = replay(1, sunk_pair() + [send(:winch, "D2", towed: 2)]).season
  for machine in [0, 3, 4] { expect season.other_hooks(machine).is_empty() }
  expect not season.allows(:move_line(2, 3)) and not season.allows(:move_line(2, 4))
  expect season.allows(:move_line(2, 1)) and season.play(:abandon_for_scrap)
  expect not season.allows(:move_line(2, 1))
}

test "a winch's line can be moved three patches, and a quad's can't" {
  season = replay(1, [send(:quad, "D5"), send(:winch, "C2"), :pull]).season
  expect season.other_hooks(1).is_empty() and season.other_hooks(2) == [1]
  expect season.rescue.outlook_of_move(2, 1).slack == 0
}

test "a towing eye has room for a moved line, and a cable drum keeps it tight" {
  fitted: List<Move> = [:buy(:fitting(:quad, :towing_eye)), :buy(:fitting(:pickup, :cable_drum))]
  visit: List<Move> = [:abandon, :move_on, :abandon, :visit_dealer] + fitted + [:start_job]
  sunk: List<Move> = [send(:quad, "F3"), send(:pickup, "D4"), :pull, send(:winch, "G3", towed: 1)]
  var season = replay(1, visit + sunk).season
  expect season.play(:move_line(2, 1)) and season.rescue.spare_eyes(1) == 0
  expect season.rescue.procession.vehicles[2].slack == 0
}

test "moving a line and moving it back doesn't change the next pull" (seed: u32) {
  ready = sunk_pair() + [send(:hired_tank, "E3", towed: 1)]
  expect replay(seed, ready + [:move_line(1, 2), :move_line(1, 0), :pull]).season.last_pull
    == replay(seed, ready + [:pull]).season.last_pull
}
