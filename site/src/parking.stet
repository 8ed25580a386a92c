// The steps of sending a machine: pick it, pick its ground, and pick what to hook it to. Moving a
// sunk machine's line is the same, without the ground.
import ./game
import ./ids
import ./playback
import ./rules/ground { Spot }
import ./rules/machines { Kind }
import ./rules/rescue { Outlook, Placement }

// What the player is being asked to pick, and what they've picked so far. A hook is only asked for
// if several vehicles are in reach of the ground.
pub type Step = idle | ground(Kind) | hook(Kind, Spot) | hook_for_line(machine: Size)

pub var step = Step.idle

// The offer that the pointer or the focus is on.
var pointed_at: Placement? = none

pub live is_choosing = @step != :idle
pub live is_choosing_hook = @step is :hook(_, _) | :hook_for_line(_)

// The machine that has been picked from the yard.
pub live picked: Kind? = if @step is :ground(kind) | :hook(kind, _) { some(kind) } else { none }

pub fn is_line_picked(machine: Size) -> Bool { @step == :hook_for_line(machine) }

// The machines whose lines have somewhere to go.
live movable: List<Size> = game.current.rescue.procession.positions()
  .filter(at => not game.current.other_hooks(at).is_empty())

// The lines that can be picked. While a choice is half made, the others leave the map to its
// offers.
pub live lines_offered: List<Size> = if playback.is_pulling {
  []
} else {
  @movable.filter(at => not @is_choosing or is_line_picked(at))
}

// What's offered on the map.
pub live offers: List<Outlook> = match @step {
  :idle => []
  :ground(kind) => best_of_each_patch(kind)
  :hook(kind, spot) => placements_at(kind, spot).map(placement => game.current.outlook(placement))
  :hook_for_line(machine) => game.current.other_hooks(machine)
    .map(towed => game.current.rescue.outlook_of_move(machine, towed))
}

fn best_of_each_patch(kind: Kind) -> List<Outlook> {
  hooks = game.current.placements(kind).map(placement => game.current.outlook(placement))
  ground.spots.filter_map(spot => rescue.best_of(hooks.filter(it => it.placement.spot == spot)))
}

fn placements_at(kind: Kind, spot: Spot) -> List<Placement> {
  game.current.placements(kind).filter(placement => placement.spot == spot)
}

// Whether a hook is on offer on this vehicle.
pub fn is_hook(at: Size) -> Bool {
  @is_choosing_hook and @offers.any(offer => offer.placement.towed == at)
}

pub live previewed: Outlook? = @offers.first_where(offer => offer.placement == @pointed_at)

pub fn preview(placement: Placement?) { @pointed_at = placement }

fn go_to(next: Step) { (@step, @pointed_at) = (next, none) }

// Any move ends a half-made choice, even a move that's made in another tab.
task forget_stale_choice {
  restart on game.position

  go_to(:idle)
}

pub fn can_pick(kind: Kind) -> Bool {
  not playback.is_pulling and not game.current.placements(kind).is_empty()
}

// Picking the same machine again puts it back.
pub fn pick(kind: Kind, by_keyboard: Bool = false) {
  if not can_pick(kind) { return }
  go_to(if @picked == kind { :idle } else { :ground(kind) })
  if by_keyboard { focus_first_offer() }
}

action focus_first_offer() {
  restart if running

  await next_draw()
  Window.focus_match(".offer", 0)
}

// Picking the same line again leaves it where it is.
pub fn pick_line(machine: Size) {
  go_to(if is_line_picked(machine) { :idle } else { :hook_for_line(machine) })
}

pub fn pick_ground(kind: Kind, spot: Spot) {
  if placements_at(kind, spot) is [only] { pick_hook(only) } else { go_to(:hook(kind, spot)) }
}

pub fn pick_hook(placement: Placement) {
  game.play(match @step {
    :hook_for_line(machine) => :move_line(machine, placement.towed)
    else => :send(placement)
  })

  end_choice()
}

pub fn cancel() { end_choice() }

// The focus goes back to a line that was picked, since its hooks are about to go.
fn end_choice() {
  if @step is :hook_for_line(machine) and @movable.has(machine) {
    Window.focus(ids.line_picker(machine))
  }

  go_to(:idle)
}
