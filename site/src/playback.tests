import test_tabs { css, open_tab, wait }
import ./playing { open_game, park, profit, pull }
import ./rules/openings { big_pair, send, sunk_tractor, tank_on_tractor }

with test_tabs

test "a pull plays out from the outermost machine inward, without giving away its end" {
  tab = open_game(moves: tank_on_tractor(), seed: 5)
  tab.click("Pull! for £750")
  expect tab.count(css(".outcome")) == 0
  wait(1s)
  expect tab.texts(css(".outcome")) == ["pulls 11"] and tab.count(css(".line.taut")) == 1
  wait(750ms)
  expect tab.texts(css(".outcome")) == ["pulls 15", "pulls 11"]
  expect tab.texts(css(".tag .face")) == ["7", "11"] and tab.count(css(".sunk")) == 2
  wait(1500ms)
  expect tab.texts(css(".outcome")) == ["15 of 13", "pulls 15", "0 of 1", "pulls 11"]
  expect profit(tab) == "−£50" and tab.count(css(".aftermath")) == 0
  wait(750ms)
  expect profit(tab) == "£0"
  expect tab.texts(css(".telling p")) == [
    "The hired tank rolls 11.",
    "The tractor needs 3 and gets 11. Free with 8 to spare, it rolls 7 and pulls 15.",
    "The quad needs 1 and gets 0. It stays stuck.",
    "The truck needs 13 and gets 15. It's out!",
    "You drive off with the truck, the tractor and the hired tank. Still in the mud: the quad.",
  ]
}

test "the story of a failure says who sank, and whom firm ground saved" {
  tab = open_game(moves: [send(:bulldozer, "E3"), send(:digger, "C2")])
  pull(tab)
  expect tab.texts(css(".telling p")) == [
    "The bulldozer rolls 7 and pulls 5 on its long line.",
    "The digger rolls 6.",
    "The truck needs 12 and gets 11. It stays stuck.",
    "The bog takes the digger. Still in the mud: the truck. Firm ground saved the bulldozer, but now it's soft.",
  ]
}

test "a machine that's freed in vain is shown back in the mud" {
  tab = open_game(moves: sunk_tractor())
  pull(tab)
  expect tab.texts(css(".need")) == ["needs 15", "needs 3", "needs 4"]
  expect tab.is_visible("The bog takes the digger. Still in the mud: the truck and the tractor.")
}

test "nothing else can be done during a pull, and a double click pulls once" {
  tab = open_game(moves: [send(:quad, "E3")])
  tab.double_click("Pull! for £10")
  expect tab.is_disabled("Abandon") and tab.is_disabled("Digger") and tab.count(css(".recall")) == 0
  tab.click("Skip")
  expect profit(tab) == "−£10" and tab.count(css(".recall")) == 1
}

test "reloading in the middle of a pull doesn't take it back" {
  tab = open_game(moves: big_pair(), seed: 2)
  tab.click("Pull! for £140")
  tab.reload()
  expect tab.texts(css(".need")) == ["needs 13", "needs 5", "needs 4"]
}

test "a move in another tab ends the showing of a pull" {
  tab = open_game(moves: big_pair(), seed: 2)
  tab.click("Pull! for £140")
  park(open_tab("/"), "Quad", "F3")
  expect profit(tab) == "−£140" and tab.is_visible("Recall from F3")
}
