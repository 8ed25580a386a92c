// A tab that's frozen, or kept for the Back button, doesn't hear what the other tabs save.
import test_tabs { open_tab }
import ./playing { big_pair, give_up, open_game, park, profit, saved_text, walk_away }

with test_tabs

test "a tab that missed a pull doesn't abandon the machines that it sank" {
  tab = open_game(moves: big_pair(), seed: 2)
  tab.store(:local, "season", saved_text(2, big_pair() + [:pull]), is_heard: false)
  walk_away(tab)
  expect profit(tab) == "−£140"
}

test "a tab left on an old ending doesn't erase a newer season or the best score" {
  tab = open_game(moves: give_up(5), seed: 2)
  newer = saved_text(1, big_pair() + [:pull], best: 5000)
  tab.store(:local, "season", newer, is_heard: false)
  tab.click("Play another season")
  expect tab.stored(:local, "season") == newer and profit(tab) == "£660"
}

test "an answer doesn't erase a season that another tab began after the question" {
  tab = open_game(moves: give_up(5))
  tab.click("New season")
  other = open_tab("/")
  other.click("Play another season")
  park(other, "Bulldozer", "D3")
  tab.click("Start over")
  expect other.is_visible("Recall from D3")
}
