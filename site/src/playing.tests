// Steps that the page tests share.
import json
import test_tabs { BrowserTab, css, open_blank_tab }
import ./rules/ground
import ./rules/machines { Kind }
import ./rules/rescue { Placement }
import ./rules/season { Move }

pub fn send(kind: Kind, label: Str, towed: Size = 0) -> Move {
  spot = ground.spots.first_where(it => it.label() == label) else panic("there's no such spot")
  :send(Placement { kind, spot, towed })
}

// Whatever the dice do, this leaves the truck 14 deep, with a tractor 3 deep and a digger parked.
pub fn sunk_tractor() -> List<Move> {
  [send(:quad, "E3"), :pull, :recall(1), send(:tractor, "D3"), :pull, send(:digger, "E3", towed: 2)]
}

// Opens the page on a saved game.
pub fn open_game(moves: [Move] = [], seed: Int = 1) -> BrowserTab {
  tab = open_blank_tab()
  tab.store(:local, "season", "\{\"seed\":{seed},\"moves\":{json.encode(moves.list())}}")
  tab.visit("/")
  tab
}

pub fn park(tab: BrowserTab, machine: Str, spot: Str) {
  tab.click(machine)
  tab.click("Park at {spot}")
}

pub fn prompt(tab: BrowserTab) -> Text { tab.texts(css(".prompt p")).join("") }
