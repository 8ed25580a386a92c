// Keeps the season in the browser, where every tab shares it.
import json { Json }
import storage
import ./playback
import ./rules/season { Move }

const key = "season"

pub data Saved { seed: u32, moves: List<Move> = [], best: Int? = none }
Saved is Json

// What the browser has. Its text is kept to tell whether another tab has changed it.
type Stored = missing | sound(text: Text, saved: Saved) | unreadable(text: Text)

// What this tab is playing, and whether a reload would lose it.
type Play =
  | not_begun       // It has read no save and made no move, or its save has been cleared.
  | saved(Saved)    // The browser has the same.
  | unsaved(Saved)  // The save has since become unreadable, and may then have been cleared.
  | refused(Saved)  // The device wouldn't take it.

// The save as this tab last saw it, which is out of date if the tab has been frozen.
var seen = read(stored_text())
var play: Play = if @seen is :sound(_, saved) { :saved(saved) } else { :not_begun }

// This is drawn once, so that a season that hasn't begun doesn't change under the player.
var blank_season = Saved { seed: new_seed() }

pub live in_play = match @play {
  :not_begun => @blank_season
  :saved(saved) | :unsaved(saved) | :refused(saved) => saved
}

pub live replayed = season.replay(@in_play.seed, @in_play.moves)
pub live is_unsaved = @play is :unsaved(_) | :refused(_)
pub live has_failed = @play is :refused(_)

pub fn new_seed() -> u32 { u32(Random.below(1_000_000_000)) }

// This module reads the text and listens for other tabs itself, and not through its slot. Once a
// write has failed a slot ignores other tabs, and it can't tell one unreadable text from another.
live other_tabs = storage.watch(key, on.outside_change: catch_up())

fn stored_text() -> Text? { Storage.get(:local, key) }

fn read(found: Text?) -> Stored {
  text = found else return :missing
  saved = json.try_decode<Saved>(text) else return :unreadable(text)
  :sound(text, saved)
}

fn Stored.text(self) -> Text? {
  match self {
    :missing => none
    :sound(text, _) | :unreadable(text) => text
  }
}

// Shows whatever another tab has saved, and returns false if there's nothing new to show.
fn catch_up() -> ignorable Bool {
  text = stored_text()
  if text == @seen.text() { return false }
  (@seen, @is_damage_dismissed) = (read(text), false)
  match @seen {
    :sound(_, theirs) => @play = :saved(theirs)
    :unreadable(_) => if @play is :saved(ours) { @play = :unsaved(ours) }

    // Unsaved play only gives way to another tab's save, and not to the save being cleared.
    :missing if @is_unsaved => return false
    :missing => @play = :not_begun
  }

  playback.end()
  true
}

// The slot is only for writing. It copies an unreadable text aside before it saves over it.
live slot = storage.slot(key, Saved { seed: 0 }, shows_notice: false)

// Every change to the save comes through here. It returns false if another tab has saved something
// that this one hadn't heard of, which is then shown, since the player chose without seeing it.
pub fn write(next: Saved) -> Bool {
  if catch_up() { return false }
  @slot.set(next)
  @seen = read(stored_text())
  @play = match @seen {
    _ if @slot.has_failed => :refused(next)
    :sound(_, saved) if saved == next => :saved(next)
    else => :unsaved(next)
  }

  // On a full device the damage is still there, but the player has moved on.
  dismiss_damage()
  true
}

// What the page couldn't use of the save. The next move or new season saves over it.
pub type Damage = unreadable | unreadable_but_held | skipped_moves(Int)

var is_damage_dismissed = false
live skipped = @in_play.moves.size - @replayed.moves.size

pub live damage: Damage? = match (@seen, @play) {
  _ if @is_damage_dismissed => none
  (:unreadable(_), :not_begun) => some(:unreadable)
  (:unreadable(_), _) => some(:unreadable_but_held)
  _ if @skipped > 0 => some(:skipped_moves(@skipped))
  else => none
}

pub fn dismiss_damage() { @is_damage_dismissed = true }
