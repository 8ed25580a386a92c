import test_tabs { css, wait }
import ./playing { big_pair, open_game, profit, send }

with test_tabs

test "a job can be won with the keyboard alone" {
  tab = open_game(seed: 6)
  for key in ["6", "enter", "5", "enter", "p", "escape"] { tab.press(key) }
  expect profit(tab) == "£660" and tab.is_focused("Next job")
}

test "Escape puts a machine back" {
  tab = open_game()
  tab.press("1")
  expect tab.is_visible("Cancel")
  tab.press("escape")
  expect not tab.is_visible("Cancel")
}

test "a key can't do what its button can't" {
  tab = open_game(moves: big_pair())
  tab.press("1")
  expect tab.count(css(".machine[aria-pressed=true]")) == 0
  tab.click("Recall from C2")
  for key in ["p", "1", "p"] { tab.press(key) }
  expect tab.count(css(".offer")) == 0
  tab.press("escape")
  expect profit(tab) == "−£80"
}

test "the keys don't play the game behind the rules" {
  tab = open_game(moves: big_pair())
  tab.press("?")
  expect tab.is_visible("The Recovery Handbook")
  tab.press("p")
  tab.click("Close")
  expect not tab.is_disabled("Pull! for £140")
}

test "holding P pulls once, and doesn't sink the machine that firm ground saved" {
  tab = open_game(moves: [send(:quad, "E3")])
  tab.key_down("p")
  wait(3s)
  tab.key_repeat("p")
  tab.key_up("p")
  wait(3s)
  expect profit(tab) == "−£10" and tab.is_visible("Recall from E3")
}

test "a shortcut that's held does no more than its first press did" {
  set_time_limit(3m)
  key = each(all_commands().map(command => command.keys))
  tab = open_game(moves: [send(:hired_tractor, "E3")])
  tab.key_down(key)
  wait(3s)
  after_one_press = tab.screen()
  tab.key_repeat(key)
  expect tab.screen() == after_one_press
}

test "swapping machines by their keys previews the new one" {
  tab = open_game()
  for key in ["6", "5"] { tab.press(key) }
  expect tab.is_focused("Park at D1") and tab.count(css(".preview [data-kind=digger]")) == 1
}
