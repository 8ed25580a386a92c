// The steps of sending a machine: pick it, pick its ground, and pick what to hook it to. Moving a
// sunk machine's line is the same, without the ground.
import ./game
import ./playback
import ./rules/ground { Spot }
import ./rules/machines { Kind }
import ./rules/rescue { Outlook, Placement }

pub var picked: Kind? = none

// This is only set while there's a choice of vehicles to hook to from the ground that was picked.
pub var spot: Spot? = none

// The position of the sunk machine whose line has been picked. It's never set along with `picked`.
pub var line: Size? = none

pub live is_choosing = @picked is not none or @line is not none

// The machines whose lines have somewhere to go.
live movable: List<Size> = game.current.rescue.procession.positions()
  .filter(at => not game.current.other_hooks(at).is_empty())

// The lines that can be picked. While a choice is half made, the others leave the map to its
// offers.
pub live lines_offered: List<Size> = if playback.is_pulling {
  []
} else {
  @movable.filter(at => not @is_choosing or @line == at)
}

// The placement that the pointer or the focus is on.
var pointed_at: Placement? = none

live placements: List<Placement> = if @picked is some(kind) {
  game.current.placements(kind).filter(placement => @spot is none or placement.spot == @spot)
} else {
  []
}

// What's offered on the map: the best hook of each patch, or each hook of the patch or the line
// that was picked.
pub live offers: List<Outlook> = if @line is some(at) {
  game.current.other_hooks(at).map(towed => game.current.rescue.outlook_of_move(at, towed))
} else {
  hooks = @placements.map(placement => game.current.outlook(placement))
  if @spot is none {
    ground.spots.filter_map(patch => rescue.best_of(hooks.filter(it => it.placement.spot == patch)))
  } else {
    hooks
  }
}

// Whether a hook is on offer on this vehicle.
pub fn is_hook(at: Size) -> Bool {
  (@spot is not none or @line is not none) and @offers.any(offer => offer.placement.towed == at)
}

pub live previewed =
  @offers.map(offer => offer.placement).first_where(placement => placement == @pointed_at)

// Any move ends a half-made choice, even a move that's made in another tab.
task forget_stale_choice {
  restart on game.position

  cancel()
}

pub fn cancel() {
  (@picked, @spot, @line, @pointed_at) = (none, none, none, none)
}

// Ends a choice. The focus goes back to a line that was picked, since its hooks are about to go.
pub fn finish() {
  if @line is some(at) and @movable.has(at) { Window.focus("line-{at}") }
  cancel()
}

pub fn can_pick(kind: Kind) -> Bool {
  not playback.is_pulling and not game.current.placements(kind).is_empty()
}

// Picking the same machine again puts it back.
pub fn pick(kind: Kind, by_keyboard: Bool = false) {
  if not can_pick(kind) { return }
  was_picked = @picked == kind
  cancel()
  if not was_picked { @picked = kind }
  if by_keyboard { focus_first_offer() }
}

// Picking the same line again leaves it where it is.
pub fn pick_line(at: Size) {
  was_picked = @line == at
  cancel()
  if not was_picked { @line = at }
}

action focus_first_offer() {
  restart if running

  await next_draw()
  Window.focus_match(".offer", 0)
}

pub fn preview(placement: Placement?) { @pointed_at = placement }

pub fn park_at(chosen: Spot) {
  (@spot, @pointed_at) = (chosen, none)
  if @placements is [only] { choose(only) }
}

pub fn choose(placement: Placement) {
  game.play(if @line is some(at) { :move_line(at, placement.towed) } else { :send(placement) })
  finish()
}
