// What the page says when it can't use all of a save.
import test_tabs { BrowserTab, css, open_blank_tab, open_tab }
import ./playing { open_game, park, profit, send }

with test_tabs

const unreadable = "Your saved season and best score couldn't be read, so this is a new season."

const one_skipped = "1 saved move was skipped, because the rules don't allow it. This season may not be as you left it."

fn notices(tab: BrowserTab) -> List<Text> { tab.texts(css(".notice [role=alert]")) }

fn open_save(text: Str?) -> BrowserTab {
  tab = open_blank_tab()
  tab.store(:local, "season", text)
  tab.visit("/")
  tab
}

test "a save that can't be read is reported until the first move" {
  tab = open_save("glop")
  expect tab.is_visible("Job 1 of 5 · pays £800") and profit(tab) == "£0"
  expect notices(tab) == [unreadable]
  park(tab, "Bulldozer", "D3")
  expect notices(tab).is_empty()
  tab.reload()
  expect tab.is_visible("Recall from D3") and notices(tab).is_empty()
}

test "a saved move that the rules refuse is reported until the first move" {
  tab = open_game(moves: [send(:bulldozer, "D3"), send(:digger, "D3"), :pull])
  expect tab.count(css(".sunk[data-kind=bulldozer]")) == 1 and profit(tab) == "−£80"
  expect notices(tab) == [one_skipped]
  park(tab, "Quad", "F3")
  tab.reload()
  expect notices(tab).is_empty() and tab.is_visible("Recall from F3")
  expect tab.count(css(".sunk[data-kind=bulldozer]")) == 1 and profit(tab) == "−£80"
}

test "a first visit and a sound save get no notice" {
  expect notices(open_tab("/")).is_empty()
  tab = open_game(moves: [send(:bulldozer, "D3"), :pull])
  expect profit(tab) == "−£80" and notices(tab).is_empty()
}
