import test_tabs { css, open_tab }
import ./playing { open_game, park, prompt }
import ./rules/openings { sunk_tractor }

with test_tabs

test "a machine is picked and parked, and hooks itself to the only vehicle in reach" {
  tab = open_game()
  expect prompt(tab) == "Your truck is stuck. Pick a machine below to pull it out."
  tab.click("Bulldozer")
  expect tab.count(css(".offer")) == 8
  tab.hover("Park at C2")
  expect tab.count(css(".preview [data-ends='C2 C3']")) == 1
  tab.click("Park at D3")
  expect tab.count(css("[aria-label='Bulldozer at D3, towing the truck at C3']")) == 1
  expect tab.count(css(".offer")) == 0 and tab.count(css(".preview")) == 0
  expect prompt(tab) == "There's room for another line. Send one more machine, or pull."
}

test "each patch shows the chance that parking there would give" {
  tab = open_game()
  park(tab, "Bulldozer", "D3")
  tab.click("Digger")

  // A d12 and a d10 make 12 or more in 65 throws of 120, and 14 or more in 45.
  expect tab.texts(css("[aria-label='Park at C2']")) == ["54% soft"]
  expect tab.texts(css("[aria-label='Park at E3']")) == ["38% firm −2"]
  tab.click("Park at E3")
  expect prompt(tab) == "There's no room for another line. Pull when you dare."
  expect tab.is_disabled("Quad") and tab.is_disabled("Hired tank")
}

test "with two vehicles in reach, you choose which to hook to" {
  tab = open_game(moves: sunk_tractor() + [:recall(3)])
  tab.click("Bulldozer")
  expect tab.texts(css("[aria-label='Park at D2']")) == ["10% soft"]
  tab.click("Park at D2")
  expect prompt(tab) == "What should the bulldozer be hooked to?"

  // Through the tractor, a d12 and a d8 have to make 17, which they do in 10 throws of 96.
  expect tab.texts(css(".offer"))
    == ["4 short of freeing the truck at C3, marked A hook −2", "10% hook"]
  tab.click("Hook to the tractor at D3")
  expect tab.count(css("[data-ends='D2 D3']")) == 1
}

test "a half-made choice can be cancelled, or swapped for another machine" {
  tab = open_game(moves: sunk_tractor() + [:recall(3)])
  park(tab, "Bulldozer", "D2")
  tab.click("Quad")
  expect tab.is_visible("Park at C4")
  tab.click("Cancel")
  expect tab.count(css(".offer")) == 0 and tab.count(css(".line")) == 1
}

test "a move in another tab ends a half-made choice" {
  tab = open_game()
  tab.click("Bulldozer")
  park(open_tab("/"), "Bulldozer", "D3")
  expect prompt(tab) == "There's room for another line. Send one more machine, or pull."
}

test "pulling with a machine still picked puts it back" {
  tab = open_game()
  park(tab, "Tractor", "D3")
  tab.click("Digger")
  tab.click("Pull! for £40")
  expect tab.count(css(".offer")) == 0 and prompt(tab) == "Heave…"
}

test "a pull that can't succeed is pointed out" {
  tab = open_game()
  park(tab, "Quad", "D3")
  expect prompt(tab) == "Even perfect rolls would fall short. Send another machine."
  tab.click("Tractor")
  expect tab.texts(css("[aria-label='Park at C2']")) == ["3% soft"]
  expect tab.texts(css("[aria-label='Park at E3']"))
    == ["2 short of freeing the truck at C3, marked A firm −2"]
  tab.click("Park at E3")
  expect prompt(tab).starts_with("Even perfect rolls would fall short. Try a bigger die")
}
