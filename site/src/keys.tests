import random
import test_tabs { css, wait }
import ./playing { open_game, profit }
import ./rules/openings { big_pair, send, sunk_tractor }

with test_tabs

test "a job can be won with the keyboard alone" {
  tab = open_game(seed: 6)
  for key in ["6", "enter", "5", "enter", "p", "escape"] { tab.press(key) }
  expect profit(tab) == "£660" and tab.is_focused("On to the dealer")
}

test "Escape puts a machine back" {
  tab = open_game()
  tab.press("1")
  expect tab.is_visible("Cancel")
  tab.press("escape")
  expect not tab.is_visible("Cancel")
}

test "a key can't do what its button can't" {
  tab = open_game(moves: big_pair())
  tab.press("1")
  expect tab.count(css(".machine[aria-pressed=true]")) == 0
  tab.click("Recall from C2")
  for key in ["p", "1", "p"] { tab.press(key) }
  expect tab.count(css(".offer")) == 0
  tab.press("escape")
  expect profit(tab) == "−£80"
}

test "the keys don't play the game behind the rules" {
  tab = open_game(moves: big_pair())
  tab.press("?")
  expect tab.is_visible("The Recovery Handbook")
  tab.press("p")
  tab.click("Close")
  expect not tab.is_disabled("Pull! for £140")
}

test "holding P pulls once, and doesn't sink the machine that firm ground saved" {
  tab = open_game(moves: [send(:quad, "E3")])
  tab.key_down("p")
  wait(3s)
  tab.key_repeat("p")
  tab.key_up("p")
  wait(3s)
  expect profit(tab) == "−£10" and tab.is_visible("Recall from E3")
}

test "a shortcut that's held does no more than its first press did" {
  set_time_limit(3m)
  key = each(all_commands().map(command => command.keys))
  tab = open_game(moves: [send(:hired_tractor, "E3")])
  tab.key_down(key)
  wait(3s)
  after_one_press = tab.screen()
  tab.key_repeat(key)
  expect tab.screen() == after_one_press
}

test "swapping machines by their keys previews the new one" {
  tab = open_game()
  for key in ["6", "5"] { tab.press(key) }
  expect tab.is_focused("Park at D1") and tab.count(css(".preview [data-kind=digger]")) == 1
}

test "whatever keys are pressed, the offer that has the focus previews the picked machine" {
  set_time_limit(3m)
  tab = open_game(moves: sunk_tractor() + [:recall(3)])
  keys = ["1", "3", "6", "9", "tab", "shift+tab", "enter"]
  var whim = random.new(1), previews = 0
  for _ in 0..60 {
    // This keeps room for a line, without which there would be no offers.
    if tab.count(css(".recall")) == 1 { tab.press_in(css(".recall"), "enter") }
    tab.press(keys[whim.below(if tab.count(css(".offer:focus")) == 0 { 4 } else { 7 })])
    if tab.count(css(".offer:focus")) == 0 { continue }

    // An offer's label ends with its patch, which is at one end of the line.
    label = tab.name_of(css(".offer:focus"))
    expect tab.count(css(".preview [data-ends~={label[label.size - 2..]}]")) == 1
    expect tab.attribute(css(".preview .figure"), "data-kind")
      == tab.attribute(css(".machine[aria-pressed=true]"), "data-kind")
    previews += 1
  }

  expect previews >= 20
}
