// Play that a full device has no room for.
import test_tabs { BrowserTab, css, open_tab, role, wait }
import ./playing {
  notices, open_game, park, profit, pull, saved_best, saved_text, says_not_saved, says_save_failed,
  walk_away_from_next,
}
import ./rules/openings { big_pair, send }

with test_tabs

test "a full device is reported, and the game goes on and is saved once there's room" {
  tab = open_game(seed: 2)
  tab.set_storage_full(true)
  park(tab, "Bulldozer", "D3")
  park(tab, "Digger", "C2")
  expect tab.has_text(role(:alert), "couldn't be saved")
  tab.set_storage_full(false)
  pull(tab)
  tab.reload()
  expect tab.texts(css(".need")) == ["needs 13", "needs 5", "needs 4"]
}

// The bulldozer is saved and the quad isn't, though there's room again.
fn open_with_unsaved_quad() -> BrowserTab {
  tab = open_game()
  park(tab, "Bulldozer", "D3")
  tab.set_storage_full(true)
  park(tab, "Quad", "C2")
  tab.set_storage_full(false)
  tab
}

test "a tab whose save failed follows another tab, and keeps that tab's best score" {
  set_time_limit(3m)
  tab = open_with_unsaved_quad()
  expect says_not_saved(tab) and says_save_failed(tab)
  other = open_tab("/")
  park(other, "Digger", "C2")
  pull(other)
  expect profit(other) == "£660" and profit(tab) == "£660"
  expect not says_not_saved(tab) and not says_save_failed(tab)
  walk_away_from_next(other, 4)
  other.click("Close the books")
  other.click("Play another season")
  expect tab.is_visible("Job 1 of 5 · pays £800") and profit(tab) == "£0"
  park(tab, "Quad", "C2")
  expect other.is_visible("Recall from C2")
  expect saved_best(tab) == 660
}

test "a move in an unsaved tab that has missed another's save only brings it up to date" {
  tab = open_with_unsaved_quad()
  newer = saved_text(1, big_pair() + [:pull], best: 660)
  tab.store(:local, "season", newer, is_heard: false)
  tab.click("Recall from C2")
  expect tab.stored(:local, "season") == newer and profit(tab) == "£660"
}

test "an unsaved move that gave way to another tab's save is saved when it's made again" {
  tab = open_with_unsaved_quad()
  tab.store(:local, "season", saved_text(1, []))
  park(tab, "Bulldozer", "D3")
  park(tab, "Quad", "C2")
  expect tab.stored(:local, "season") == saved_text(1, [send(:bulldozer, "D3"), send(:quad, "C2")])
}

test "a tab keeps its unsaved play when the save is cleared, and its next move saves it" {
  tab = open_game()
  park(tab, "Bulldozer", "D3")
  tab.set_storage_full(true)
  park(tab, "Digger", "C2")
  tab.set_storage_full(false)
  tab.store(:local, "season", none)
  expect tab.count(css(".recall")) == 2 and says_not_saved(tab)
  pull(tab)
  expect not says_not_saved(tab)
  tab.reload()
  expect profit(tab) == "£660"
}

test "a tab with nothing unsaved starts afresh when the save is cleared, with no notice" {
  tab = open_game(moves: big_pair() + [:pull])
  expect profit(tab) == "£660"
  tab.store(:local, "season", none)
  expect tab.is_visible("Job 1 of 5 · pays £800") and profit(tab) == "£0"
  expect notices(tab).is_empty() and not says_not_saved(tab)
}

// Some "Not saved" is in the window, and none lies over a word, a figure or a control.
fn expect_not_saved_in_sight(tab: BrowserTab) {
  wait(1s)
  expect says_not_saved(tab) and not says_save_failed(tab)
  marks = tab.bounding_boxes(css(".unsaved"))
  others =
    tab.bounding_boxes(css("h1, h2, .pip, .brief, #bog, dd, .profit b, .till b, .tools, .lever"))
  expect marks.any(mark => mark.y >= 0.0 and mark.y + mark.height <= 800.0)
  expect not marks.any(mark => others.any(other => other.overlaps(mark)))
  expect not tab.overflows_horizontally(css("html"))
}

test "with a full device's message dismissed, each screen says Not saved until there's room" {
  set_time_limit(3m)
  tab = open_game()
  tab.resize(each(1280, 390), 800)
  tab.set_storage_full(true)
  park(tab, "Bulldozer", "D3")
  tab.click("Dismiss")
  park(tab, "Digger", "C2")
  expect_not_saved_in_sight(tab)
  pull(tab)
  expect_not_saved_in_sight(tab)
  tab.click("On to the dealer")
  expect_not_saved_in_sight(tab)
  tab.set_storage_full(false)
  tab.click("Start job 2")
  expect tab.count(css(".unsaved")) == 0
  tab.reload()
  expect tab.is_visible("Job 2 of 5 · pays £1,200") and profit(tab) == "£660"
}

test "a sound setting that can't be saved gets the message, but isn't unsaved play" {
  tab = open_game()
  tab.set_storage_full(true)
  tab.click("Turn sound off")
  expect says_save_failed(tab) and not says_not_saved(tab)
  tab.click("Dismiss")
  park(tab, "Bulldozer", "D3")
  expect says_save_failed(tab) and says_not_saved(tab) and tab.count(css("[role=alert]")) == 1
  tab.set_storage_full(false)
  tab.click("Turn sound on")
  expect says_save_failed(tab) and says_not_saved(tab)
  park(tab, "Digger", "C2")
  expect not says_save_failed(tab) and not says_not_saved(tab)
}
