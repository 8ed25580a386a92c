import test_tabs { css, wait }
import ./playing { big_pair, open_game, tank_on_tractor }

with test_tabs

test "the sound stays off after a reload" {
  tab = open_game()
  tab.click("Turn sound off")
  tab.reload()
  tab.click("Turn sound on")
  expect tab.is_visible("Turn sound off")
}

test "a job fits a phone" {
  tab = open_game(moves: tank_on_tractor())
  tab.resize(360, 740)
  expect not tab.overflows_horizontally(css("html"))
}

test "on a phone, pulling scrolls back up to the bog" {
  tab = open_game(moves: big_pair())
  tab.resize(360, 600)
  tab.click("Pull! for £140")
  wait(1s)
  expect tab.bounding_box(css("#bog")).y >= 0.0
}

test "clicking at random never breaks the page" {
  set_time_limit(3m)
  tab = open_game(moves: big_pair() + [:pull], seed: 2)
  tab.run_random_steps(60)
}
