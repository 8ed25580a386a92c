// Play that a full device has no room for.
import test_tabs { BrowserTab, open_tab }
import ./playing { big_pair, open_game, park, profit, pull, saved_text, send, walk_away_from_next }

with test_tabs

// The bulldozer is saved and the quad isn't, though there's room again.
fn open_with_unsaved_quad() -> BrowserTab {
  tab = open_game()
  park(tab, "Bulldozer", "D3")
  tab.set_storage_full(true)
  park(tab, "Quad", "C2")
  tab.set_storage_full(false)
  tab
}

test "a tab whose save failed follows another tab, and keeps that tab's best score" {
  set_time_limit(3m)
  tab = open_with_unsaved_quad()
  other = open_tab("/")
  park(other, "Digger", "C2")
  pull(other)
  expect profit(other) == "£660" and profit(tab) == "£660"
  walk_away_from_next(other, 4)
  other.click("Close the books")
  other.click("Play another season")
  expect tab.is_visible("Job 1 of 5 · pays £800") and profit(tab) == "£0"
  park(tab, "Quad", "C2")
  expect other.is_visible("Recall from C2")
  expect (tab.stored(:local, "season") else "").ends_with(`"best":660}`)
}

test "if it didn't hear of that tab's save, its next move only brings it up to date" {
  tab = open_with_unsaved_quad()
  newer = saved_text(1, big_pair() + [:pull], best: 660)
  tab.store(:local, "season", newer, is_heard: false)
  tab.click("Recall from C2")
  expect tab.stored(:local, "season") == newer and profit(tab) == "£660"
}

test "a move that was given up is saved when it's made again" {
  tab = open_with_unsaved_quad()
  tab.store(:local, "season", saved_text(1, []))
  park(tab, "Bulldozer", "D3")
  park(tab, "Quad", "C2")
  expect tab.stored(:local, "season") == saved_text(1, [send(:bulldozer, "D3"), send(:quad, "C2")])
}
