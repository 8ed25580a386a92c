import test_tabs { BrowserTab, css }
import ./playing {
  go_to_next_job, open_game, open_save, profit, saved_best, saved_text, start_over, walk_away,
  walk_away_from_next,
}
import ./rules/openings { big_pair, give_up_without_dealer, send }
import ./rules/season { Move }

with test_tabs

// The first job is won, and the quad is left in the second.
fn mixed_season() -> List<Move> {
  big_pair() + [:pull, :move_on, send(:quad, "C3"), :pull] + give_up_without_dealer(4)
}

test "the books list each job, and the yard shows what came home" {
  tab = open_game(moves: mixed_season())
  expect tab.is_visible("Five jobs later, you've made £500") and tab.is_visible("Just About Afloat")
  expect tab.count(css("tbody tr")) == 5
  expect tab.texts(css("tbody tr > *"))[..16].join("|")
    == "The Shortcut|1|£800|£0|−£140|£0|£0|£660|Heron's Causeway|1|£0|£0|−£10|−£150|£0|−£160"
  expect tab.texts(css(".survivors .lost")) == ["Quad lost"]
}

test "another season starts with a full yard, and is compared with the best" {
  set_time_limit(120s)
  tab = open_game(moves: mixed_season())
  for _ in 0..2 {
    tab.click("Play another season")
    expect profit(tab) == "£0" and not tab.is_disabled("Quad")
    for number in 1..=5 {
      walk_away(tab)
      if number < 5 { go_to_next_job(tab) } else { tab.click("Close the books") }
    }

    expect tab.is_visible("Your best is £500.")
  }
}

test "a better season is told that it beats the best" {
  tab = open_game(moves: mixed_season())
  saved = tab.stored(:local, "season") else ""
  tab.store(:local, "season", saved.replace(`"seed"`, `"best":-20,"seed"`))
  expect tab.is_visible("That beats your best of −£20!")
}

test "a season has to make more than the best to beat it" {
  set_time_limit(3m)
  (best, remark) = each((659, "That beats your best of £659!"), (660, "Your best is £660."))
  tab = open_save(saved_text(1, big_pair() + [:pull], best: best))
  walk_away_from_next(tab, 4)
  tab.click("Close the books")
  expect profit(tab) == "£660" and tab.texts(css(".best")) == [remark]
}

test "starting over asks first, and an unfinished season isn't a best" {
  tab = open_game(moves: big_pair() + [:pull, :move_on])
  tab.click("New season")
  tab.click("Carry on")
  expect profit(tab) == "£660"
  start_over(tab)
  expect profit(tab) == "£0" and saved_best(tab) is none
}

fn best_after_starting_over(tab: BrowserTab) -> Int? {
  start_over(tab)
  expect tab.is_visible("Job 1 of 5 · pays £800")
  saved_best(tab)
}

test "a season that's left from job 5's receipt counts for the best score" {
  set_time_limit(3m)
  (before, after) = each((100, 660), (4000, 4000))
  tab = open_save(saved_text(1, big_pair() + [:pull], best: before))
  walk_away_from_next(tab, 4)
  expect tab.is_visible("Close the books") and best_after_starting_over(tab) == after
}

test "a season that's left during job 5 doesn't count" {
  tab = open_save(
    saved_text(1, big_pair() + [:pull, :move_on] + give_up_without_dealer(3), best: 100)
  )
  expect tab.count(css(".current[aria-label^='Job 5']")) == 1 and profit(tab) == "£660"
  expect best_after_starting_over(tab) == 100
}

test "job 5 counts once it's cleared, but not while a straggler is left with the truck out" {
  set_time_limit(2m)
  sunk: List<Move> = [send(:quad, "B4"), send(:hired_tank, "B2"), :pull]
  (seed, made, best) = each((6, "£2,490", 2490), (8, "£1,740", 100))
  moves = give_up_without_dealer(4) + sunk + [send(:hired_tank, "C2", towed: 2), :pull]
  tab = open_save(saved_text(seed, moves, best: 100))
  expect profit(tab) == made and tab.count(css("[aria-label^=Truck]")) == 0
  expect best_after_starting_over(tab) == best
}

test "a rank starts exactly at its profit" {
  expect verdict(4000).0 == "Master of Recovery" and verdict(3999).0 == "A Safe Pair of Wellies"
  expect verdict(-1).0 == "In Up to the Axles"
}
