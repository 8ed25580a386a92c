// The season that's being played, which is saved in the browser after every move.
import json { Json }
import storage
import ./rules/season { Move }

data Saved { seed: u32, moves: List<Move> = [] }
Saved is Json

fn new_seed() -> u32 { u32(Random.below(1_000_000_000)) }

var first_seed = new_seed()
live saved = storage.slot("season", Saved { seed: @first_seed })

pub live current = season.replay(@saved.value.seed, @saved.value.moves)

// This changes whenever a move is made or a new season is started, in any tab.
pub live position = (@saved.value.seed, @saved.value.moves.size)

pub fn allows(move: Move) -> Bool { @current.allows(move) }

pub fn play(move: Move) {
  if allows(move) { @saved.change(it => it.moves.push(move)) }
}
