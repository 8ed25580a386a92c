import test_tabs { BrowserTab, css }
import ../playing { open_game, park, profit, pull, walk_away }
import ../rules/openings { big_pair, tank_on_tractor }

with test_tabs

// What the banner says, and how many vehicles are in its parade.
fn banner(tab: BrowserTab) -> (Text, Int) {
  (tab.texts(css(".banner h2")).join(""), tab.count(css(".parade > span")))
}

test "a job that's cleared by its first pull parades all that came out" {
  tab = open_game(moves: big_pair())
  pull(tab)
  expect banner(tab) == ("Out in one!", 3)
}

test "a job that's cleared by its third pull parades just what that pull got out" {
  tab = open_game(moves: tank_on_tractor() + [:pull], seed: 5)
  park(tab, "Bulldozer", "D1")
  pull(tab)
  expect banner(tab) == ("Never in doubt!", 2)
}

test "the bog wins if a straggler is abandoned, though the job is still marked as paid" {
  tab = open_game(moves: tank_on_tractor() + [:pull], seed: 5)
  walk_away(tab)
  expect banner(tab) == ("The bog wins.", 0) and profit(tab) == "−£30"
  expect tab.texts(css(".pip"))[0] == "✓"
}
