// Moves that many tests start from, whether they're of the rules or of the page.
import ./ground
import ./machines { Kind }
import ./rescue { Placement }
import ./season { Move }

pub fn send(kind: Kind, label: Str, towed: Size = 0) -> Move {
  spot = ground.spots.first_where(it => it.label() == label) else panic("there's no such spot")
  :send(Placement { kind, spot, towed })
}

// The truck needs 12. With seed 1 these go on to roll 7 and 6, and with seed 2, 9 and 2.
pub fn big_pair() -> List<Move> { [send(:bulldozer, "D3"), send(:digger, "C2")] }

// Whatever the dice do, the pickup and the quad sink beside the truck, and beside each other.
pub fn sunk_pair() -> List<Move> { [send(:pickup, "D3"), send(:quad, "C2"), :pull] }

// Whatever the dice do, this leaves the truck 14 deep, with a tractor 3 deep and a digger parked.
pub fn sunk_tractor() -> List<Move> {
  [send(:quad, "E3"), :pull, :recall(1), send(:tractor, "D3"), :pull, send(:digger, "E3", towed: 2)]
}

// With seed 5, the tank goes on to roll 11 and the tractor 7, which frees all but the quad.
pub fn tank_on_tractor() -> List<Move> {
  [send(:tractor, "D3"), send(:quad, "C2"), :pull, send(:hired_tank, "E3", towed: 1)]
}

// The truck, the bulldozer, the pickup and the quad stand in a row. The bulldozer and the pickup
// tow the truck, and the quad tows the bulldozer.
pub fn lines_in_a_row() -> List<Move> {
  [send(:bulldozer, "D3"), :pull, send(:quad, "F3", towed: 1), send(:pickup, "E3")]
}

// Leaves this many jobs by the moves from before there was a dealer, which earn no scrap and skip
// the visit. The page can't make these, so `walk_away` in playing.tests is what a player does now.
pub fn give_up_without_dealer(count: Int) -> List<Move> {
  List.filled_by(2 * count, at => if at % 2 == 0 { Move.abandon } else { Move.move_on })
}
