// The season that's being played, which is saved in the browser after every move.
import json { Json }
import storage
import ./rules/pull { Effort }
import ./rules/season { Move, Report, Season }
import ./sound

const revving_time = 700ms
const turn_time = 750ms

data Saved { seed: u32, moves: List<Move> = [], best: Int? = none }
Saved is Json

// A pull is saved as soon as it's made, so a reload can't undo it. It's then shown a turn at a
// time.
pub data Playback { before: Season, report: Report, turns_shown: List<Size> = [] }

fn new_seed() -> u32 { u32(Random.below(1_000_000_000)) }

var first_seed = new_seed()
live saved = storage.slot("season", Saved { seed: @first_seed }, on.outside_change: end_playback())

pub var playback: Playback? = none
pub live is_pulling = @playback is not none

pub live current = season.replay(@saved.value.seed, @saved.value.moves)

// The season as the page draws it, which doesn't give away how a pull will end.
pub live shown = @playback?.before else @current
pub live report = if @playback is some(playing) { some(playing.report) } else { @current.last_pull }

// The most that a finished season made before this one.
pub live earlier_best = @saved.value.best

// This changes whenever a move is made or a new season is started, in any tab.
pub live position = (@saved.value.seed, @saved.value.moves)

// A vehicle's part in the pull that's being shown, once its turn has come.
pub fn revealed(at: Size) -> Effort? {
  playing = try @playback
  if playing.turns_shown.has(at) { playing.report.efforts[at] } else { none }
}

// Every change to the save comes through here. It returns false if another tab has saved something
// that this one hadn't heard of, which is then shown, since the player chose without seeing it.
fn save(next: Saved) -> Bool {
  seen = @saved.value
  @saved.change(newest => {
    if newest != seen { return false }
    newest = next
    true
  })
}

pub fn allows(move: Move) -> Bool { not @is_pulling and @current.allows(move) }

pub fn play(move: Move) {
  if not allows(move) { return }
  before = @current
  if not save(Saved { ..@saved.value, moves: @saved.value.moves + [move] }) { return }
  match move {
    :pull => if @current.last_pull is some(made) { show_pull(before, made) }
    :send(_) | :recall(_) => sound.clank()
    :abandon => sound.glop()
    :move_on => {}
  }
}

action show_pull(before: Season, made: Report) {
  restart if running

  @playback = Playback { before, report: made }
  sound.rev()
  await sleep(revving_time)
  for turn, at in made.before.outermost_first() {
    if edit @playback is some(playing) { playing.turns_shown.push(at) }
    match (made.efforts[at].is_free, made.before.vehicles[at].is_lead()) {
      (true, true) => sound.fanfare()
      (true, false) => sound.pop(turn)
      (false, _) => sound.glop()
    }

    await sleep(turn_time)
  }

  @playback = none
}

pub fn end_playback() {
  show_pull.stop()
  @playback = none
}

pub fn start_over() {
  profit = @current.profit()
  best = if @current.stage == :finished {
    some(max(profit, @earlier_best else profit))
  } else {
    @earlier_best
  }

  end_playback()
  _ = save(Saved { seed: new_seed(), best })
}
