// The season that's being played, which is saved in the browser after every move.
import json { Json }
import storage
import ./playback
import ./rules/season { Move }
import ./sound

data Saved { seed: u32, moves: List<Move> = [], best: Int? = none }
Saved is Json

fn new_seed() -> u32 { u32(Random.below(1_000_000_000)) }

// The slot is only for writing. Once a save has failed it ignores other tabs, and it can't tell one
// unreadable text from another, so this tab reads the text itself.
live slot =
  storage.slot("season", Saved { seed: 0 }, shows_notice: false, on.outside_change: catch_up())

live other_tabs = storage.watch("season", on.outside_change: catch_up())

fn saved_text() -> Text? { Storage.get(:local, "season") }

fn decode(text: Text?) -> Saved? { json.try_decode<Saved>(try text) }

// The save, as this tab last saw it.
var seen_text = saved_text()
live stored = decode(@seen_text)
live is_unreadable = @seen_text is not none and @stored is none

// What this tab is playing. It has nothing until it has read a save or made a move.
var held = @stored
var first_seed = new_seed()
live in_play = @held else Saved { seed: @first_seed }

// Whether a reload would lose what this tab is playing.
pub live is_unsaved = @held is not none and @held != @stored

// Whether that's because the device refused it.
pub var has_save_failed = false

live replayed = season.replay(@in_play.seed, @in_play.moves)
pub live current = @replayed.season

// What the page couldn't use of the save. The next move or new season saves over it.
pub type Damage = unreadable | unreadable_but_held | skipped_moves(Int)

live skipped = @in_play.moves.size - @replayed.moves.size
var is_damage_dismissed = false

pub live damage: Damage? = if @is_damage_dismissed {
  none
} else if @is_unreadable {
  some(if @held is none { :unreadable } else { :unreadable_but_held })
} else if @skipped > 0 {
  some(:skipped_moves(@skipped))
} else {
  none
}

pub fn dismiss_damage() { @is_damage_dismissed = true }

// The season as the page draws it, which doesn't give away how a pull will end.
pub live shown = playback.showing?.before else @current
pub live report = playback.showing?.report else @current.last_pull

// The most that an earlier season made, of those whose fifth job ended.
pub live earlier_best = @in_play.best

// This changes whenever a move is made or a new season is started, in any tab.
pub live position = (@in_play.seed, @in_play.moves)

// Shows whatever another tab has saved, and returns false if there's nothing new.
fn catch_up() -> ignorable Bool {
  text = saved_text()
  if text == @seen_text { return false }
  was_unsaved = @is_unsaved
  (@seen_text, @is_damage_dismissed) = (text, false)

  // Unsaved play only gives way to another tab's save, and not to the save being cleared.
  if text is none and was_unsaved { return false }
  if not @is_unreadable { (@held, @has_save_failed) = (@stored, false) }
  playback.end()
  true
}

// Every change to the save comes through here. It returns false if another tab has saved something
// that this one hadn't heard of, which is then shown, since the player chose without seeing it.
fn save(next: Saved) -> Bool {
  if catch_up() { return false }
  @slot.set(next)
  (@held, @seen_text, @has_save_failed) = (some(next), saved_text(), @slot.has_failed)

  // On a full device the damage is still there, but the player has moved on.
  dismiss_damage()
  true
}

pub fn allows(move: Move) -> Bool { not playback.is_pulling and @current.allows(move) }

pub fn play(move: Move) {
  if not allows(move) { return }
  before = @current
  if not save(Saved { ..@in_play, moves: @replayed.moves + [move] }) { return }
  match move {
    :pull => if @current.last_pull is some(made) { playback.show(before, made) }
    :send(_) | :recall(_) | :move_line(_, _) | :buy(_) | :take_back(_) => sound.clank()
    :abandon | :abandon_for_scrap => sound.glop()
    :visit_dealer | :start_job | :move_on => {}
  }
}

pub fn start_over() {
  playback.end()
  _ = save(Saved { seed: new_seed(), best: @current.best_score(@earlier_best) })
}
