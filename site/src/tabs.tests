// Several tabs on one season. A tab that's frozen, or kept for the Back button, doesn't hear what
// the others save.
import test_tabs { css, open_tab, wait }
import ./playing { open_game, park, profit, saved_text, walk_away }
import ./rules/machines { Kind }
import ./rules/openings { big_pair, give_up_without_dealer, send }
import ./rules/season { Move }

with test_tabs

test "a tab that missed a pull doesn't abandon the machines that it sank" {
  tab = open_game(moves: big_pair(), seed: 2)
  tab.store(:local, "season", saved_text(2, big_pair() + [:pull]), is_heard: false)
  walk_away(tab)
  expect profit(tab) == "−£140"
}

test "a tab left on an old ending doesn't erase a newer season or the best score" {
  tab = open_game(moves: give_up_without_dealer(5), seed: 2)
  newer = saved_text(1, big_pair() + [:pull], best: 5000)
  tab.store(:local, "season", newer, is_heard: false)
  tab.click("Play another season")
  expect tab.stored(:local, "season") == newer and profit(tab) == "£660"
}

test "an answer doesn't erase a season that another tab began after the question" {
  tab = open_game(moves: give_up_without_dealer(5))
  tab.click("New season")
  other = open_tab("/")
  other.click("Play another season")
  park(other, "Bulldozer", "D3")
  tab.click("Start over")
  expect other.is_visible("Recall from D3")
}

// Presses each control in turn while the tab is behind, and says yes to any question. None may
// change the save. It returns how many of them brought the tab up to date.
fn press_every_control(moves: [Move], first_key: Str = "escape") -> Int {
  newer = saved_text(1, big_pair() + [:pull], best: 5000)
  tab = open_game()
  var caught_up = 0
  for stops in 0..40 {
    tab.store(:local, "season", saved_text(1, moves))
    tab.reload()
    tab.press(first_key)
    tab.focus("Turn sound off")
    for _ in 0..=stops { tab.press("tab") }
    if tab.count(css(":focus")) == 0 or tab.is_focused("Turn sound off") { return caught_up }

    tab.store(:local, "season", newer, is_heard: false)
    tab.press("enter")
    if tab.count(css("[role=alertdialog]")) > 0 {
      tab.click(css("[role=alertdialog] button:last-child"))
    }

    expect tab.stored(:local, "season") == newer
    if profit(tab) == "£660" { caught_up += 1 }
  }

  panic("a screen has fewer than 40 controls")
}

test "no control of a job changes a save that its tab hasn't seen" {
  set_time_limit(5m)

  // These are a recall, seven patches, Pull, Abandon and New season.
  expect press_every_control([send(:bulldozer, "D3")], first_key: "1") == 11
}

test "no control of a receipt or the ending changes a save that its tab hasn't seen" {
  set_time_limit(5m)

  // The receipt's save has the same seed as the newer one, and as many moves.
  expect press_every_control(each(big_pair() + [:abandon], give_up_without_dealer(5))) == 2
}

test "no control at the dealer's changes a save that its tab hasn't seen" {
  set_time_limit(5m)
  fitted = [Kind.quad, Kind.pickup, Kind.winch, Kind.digger].map(
    kind => Move.buy(:fitting(kind, :big_engine))
  )

  // These are four to take back, a tractor, the bulldozer's four fittings, Start and New season.
  arrival: List<Move> = [send(:tractor, "D3"), :pull, :abandon_for_scrap, :visit_dealer]
  expect press_every_control(arrival + fitted) == 11
}

test "two tabs that opened with nothing saved come to share one season" {
  (tab, other) = (open_tab("/"), open_tab("/"))
  park(tab, "Bulldozer", "D3")
  park(other, "Digger", "C2")
  expect tab.is_visible("Pull! for £140") and other.is_visible("Pull! for £140")
}

test "two tabs that both pull are charged once and paid once" {
  tab = open_game(moves: big_pair())
  other = open_tab("/")
  tab.press("p")
  other.press("p")
  wait(20s)
  expect profit(tab) == "£660" and profit(other) == "£660"
}
