import test_tabs { BrowserTab, css }
import ../playing { chances, open_game, park, send }
import ../rules/season { Move }

with test_tabs

// What an offer says, which includes the words that only a screen reader gets.
fn offer(tab: BrowserTab, label: Str) -> Text { tab.texts(css("[aria-label='{label}']")).join("") }

// The bulldozer needs 5, and the truck 13.
fn sunk_bulldozer() -> List<Move> { [send(:bulldozer, "D3"), :pull] }

test "an offer that stalls says what the first vehicle to stay stuck would lack" {
  tab = open_game(moves: sunk_bulldozer())
  tab.click("Quad")
  expect offer(tab, "Park at E3") == "1 short of freeing the bulldozer at D3, marked B firm"
  expect offer(tab, "Park at F3") == "3 short of freeing the bulldozer at D3, marked B soft −2"
  tab.click("Park at E3")
  expect offer(tab, "Hook to the truck at C3")
    == "11 short of freeing the truck at C3, marked A hook −2"
  expect offer(tab, "Hook to the bulldozer at D3")
    == "1 short of freeing the bulldozer at D3, marked B hook"
}

test "an offer stalls unless it frees its line with the help of the other lines" {
  tab = open_game(moves: sunk_bulldozer())
  tab.click("Pickup")
  expect offer(tab, "Park at E3") == "1% firm"
  expect offer(tab, "Park at F3") == "1 short of freeing the bulldozer at D3, marked B soft −2"
  park(tab, "Quad", "E3")
  tab.click("Hook to the bulldozer at D3")
  tab.click("Pickup")
  expect offer(tab, "Park at F3") == "3% soft −2"
}

test "an offer that stalls doesn't take the credit for another line's chance" {
  tab = open_game(moves: sunk_bulldozer() + [send(:hired_tank, "C2")])
  tab.click("Quad")
  expect offer(tab, "Park at E3") == "1 short of freeing the bulldozer at D3, marked B firm"
  expect chances(tab) == ["40% chance to free the truck"]
  tab.click("Park at E3")
  expect tab.is_visible("Recall from E3") and chances(tab) == ["40% chance to free the truck"]
}

test "an offer can free the vehicle that it's hooked to, and stall at the next" {
  tab = open_game(moves: [send(:hired_tank, "D3"), :pull, send(:quad, "D2", towed: 1), :pull])
  expect tab.texts(css(".need")) == ["needs 14", "needs 10", "needs 1"]
  park(tab, "Pickup", "E1")
  expect offer(tab, "Hook to the hired tank at D3")
    == "6 short of freeing the hired tank at D3, marked B hook −2"
  expect offer(tab, "Hook to the quad at D2")
    == "1 short of freeing the hired tank at D3, marked B hook"
  tab.click("Tractor")
  expect offer(tab, "Park at E1") == "3% soft"
}
