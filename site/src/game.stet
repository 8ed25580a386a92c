// The season that's being played, and the moves that change it.
import ./playback
import ./rules/season { Move }
import ./save { Saved }
import ./sound

pub live current = save.replayed.season

// The season as the page draws it, which doesn't give away how a pull will end.
pub live shown = playback.showing?.before else @current
pub live report = playback.showing?.report else @current.last_pull

// The most that an earlier season made, of those whose fifth job ended.
pub live earlier_best = save.in_play.best

// This changes whenever a move is made or a new season is started, in any tab.
pub live position = (save.in_play.seed, save.in_play.moves)

pub fn allows(move: Move) -> Bool { not playback.is_pulling and @current.allows(move) }

pub fn play(move: Move) {
  if not allows(move) { return }
  before = @current
  if not save.write(Saved { ..save.in_play, moves: save.replayed.moves + [move] }) { return }
  match move {
    :pull => if @current.last_pull is some(made) { playback.show(before, made) }
    :send(_) | :recall(_) | :move_line(_, _) | :buy(_) | :take_back(_) => sound.clank()
    :abandon | :abandon_for_scrap => sound.glop()
    :visit_dealer | :start_job | :move_on => {}
  }
}

pub fn start_over() {
  playback.end()
  _ = save.write(Saved { seed: save.new_seed(), best: @current.best_score(@earlier_best) })
}
