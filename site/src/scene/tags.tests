// Where a tap or a double click on the map goes. test/presses.py tries a click on every pixel.
import test_tabs { BrowserTab, css, open_blank_tab, wait }
import ../playing { offers, offers_move, open_game, pick_line, saved_text, tows }
import ../rules/machines { Kind }
import ../rules/openings { send, sunk_pair }
import ../rules/season { Move }

with test_tabs

// The bulldozer's recall label ends just above the pickup's cab.
fn open_under_a_label(sunk: List<Move>, width: Int) -> BrowserTab {
  tab = open_blank_tab()
  tab.add_touch_screen()
  tab.resize(width, 800)
  tab.store(:local, "season", saved_text(1, sunk + [:pull, send(:bulldozer, "C2", towed: 1)]))
  tab.visit("/")
  wait(1s)
  tab
}

// This goes by a point of the window, so it reaches whatever takes presses there.
fn tap_at(tab: BrowserTab, x: F64, y: F64) {
  bog = tab.bounding_box(css("#bog"))
  tab.finger_down(css("#bog"), x - bog.x, y - bog.y)
  tab.finger_up()
  wait(1s)
}

fn tap_window(tab: BrowserTab, kind: Kind) {
  glass = tab.bounding_box(css(".figure[data-kind={kind.name}] .glass"))
  tap_at(tab, glass.x + glass.width / 2.0, glass.y + glass.height / 2.0)
}

test "on a phone, a tap on a sunk machine picks its line, and doesn't recall its neighbor" {
  set_time_limit(2m)
  tab = open_under_a_label([send(:pickup, "D3"), send(:quad, "C4")], each(390, 360, 320))
  tap_window(tab, :pickup)
  expect tab.is_visible("Recall from C2")
  expect offers(tab) == ["25% hook"] and tab.is_visible("Hook to the quad at C4")
  tab.tap("Cancel")
  tab.tap("Recall from C2")
  expect tab.count(css(".recall")) == 0
}

test "a tap on a vehicle that has no line to move does nothing, and isn't moved to a label nearby" {
  set_time_limit(2m)
  tab = open_under_a_label([send(:pickup, "D3")], each(390, 320))
  screen = tab.screen()
  for kind in [Kind.pickup, Kind.truck] {
    tap_window(tab, kind)
    expect tab.screen() == screen and tab.is_visible("Recall from C2")
  }
}

test "a recall label takes a near miss over bare ground" {
  tab = open_game(moves: [send(:bulldozer, "D3")])
  tab.resize(390, 800)
  wait(1s)
  label = tab.bounding_box("Recall from D3")
  tap_at(tab, label.x + label.width / 2.0, label.y + label.height + 6.0)
  expect tab.count(css(".recall")) == 0
}

test "a double click on a hook doesn't pick the machine that's under it" {
  tab = open_game(moves: sunk_pair() + [send(:winch, "D2", towed: 2), :pull], seed: 2)
  pick_line(tab, "pickup at D3")
  tab.double_click("Hook to the winch at D2")
  expect tows(tab, "Pickup at D3", "winch at D2") and offers_move(tab, "winch at D2")
  expect offers(tab).is_empty()
}

test "a double click on a hook's label doesn't pick the machine whose label is under it" {
  tab = open_game(moves: sunk_pair() + [send(:winch, "D2", towed: 2), :pull], seed: 2)
  pick_line(tab, "pickup at D3")
  tab.double_click(css("[aria-label='Hook to the winch at D2'] small"))
  expect tows(tab, "Pickup at D3", "winch at D2") and offers(tab).is_empty()
}
