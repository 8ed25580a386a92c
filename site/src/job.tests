import test_tabs { css, open_tab }
import ./playing { chances, go_to_next_job, open_game, park, profit, prompt, pull, walk_away }
import ./rules/openings { big_pair, give_up_without_dealer, send, sunk_tractor, tank_on_tractor }
import ./rules/season { Move }

with test_tabs

test "there's nothing to pull with until a machine is hooked up" {
  tab = open_game()
  expect chances(tab) == ["0% chance to free the truck"]
  expect tab.is_disabled("Pull!")
}

test "a good first pull earns the fee, and leads to the next job" {
  tab = open_game(moves: big_pair())
  expect chances(tab) == ["54% chance to free the truck"] and tab.is_visible("Pull! for £140")
  pull(tab)
  expect tab.texts(css(".receipt dd")) == ["£800", "£0", "−£140", "£0", "£0", "£660"]
  tab.double_click("On to the dealer")
  tab.double_click("Start job 2")
  expect tab.is_visible("Job 2 of 5 · pays £1,200") and profit(tab) == "£660"
  expect tab.texts(css(".pip")) == ["✓", "2", "3", "4", "5"]
  expect not tab.is_disabled("Bulldozer")
}

test "a failed pull sinks the rescuers, and puts up the price of help" {
  tab = open_game(moves: big_pair(), seed: 2)
  pull(tab)
  expect tab.texts(css(".need")) == ["needs 13", "needs 5", "needs 4"]
  expect tab.texts(css(".stakes b")) == ["£1,700", "£920"] and profit(tab) == "−£140"
  expect tab.texts(css("[data-kind=hired_bulldozer] small")) == ["£360 a pull", "sinks 5"]
  expect prompt(tab)
    == "Send another! Hook it to a sunk machine, which will pull too once it's free."
}

test "the chance and its chart include the die of a machine that's still stuck" {
  tab = open_game(moves: sunk_tractor())

  // The digger's d10 and the tractor's d8 have to make 3 + 14, which they do in 3 throws of 80.
  expect chances(tab) == ["4% chance to free the truck"]
  expect tab.attribute(css(".gauge svg"), "aria-label") == "It needs 14, and up to 15 can reach it."

  // The tallest bar is for the 16 throws that leave the tractor stuck. Two give 14, and one 15.
  expect tab.count(css(".gauge rect")) == 16 and tab.count(css(".enough")) == 2
  heights =
    [1, 15, 16].map(n => tab.attribute(css(".gauge rect:nth-of-type({n})"), "height") else "")
  expect heights == ["44", "5.5", "2.75"]
}

test "a machine that the truck leaves behind can still be rescued" {
  tab = open_game(moves: tank_on_tractor(), seed: 5)
  pull(tab)
  expect chances(tab) == ["0% chance to free the quad"] and profit(tab) == "£0"
  tab.click("Bulldozer")
  expect tab.texts(css("[aria-label='Park at D1']")) == ["92% firm"]
  tab.click("Park at D1")
  expect chances(tab) == ["92% chance to free the quad"]
  pull(tab)
  expect tab.texts(css(".receipt dd")) == ["£800", "£0", "−£880", "£0", "£0", "−£80"]
}

test "each straggler has a chance of its own" {
  // With seed 8, the tank rolls 20, and pulls the third job's truck out from between the others.
  rescue: List<Move> = [
    send(:tractor, "F3"), send(:quad, "D2"), :pull, send(:hired_tank, "D4"), :pull,
  ]
  tab = open_game(moves: give_up_without_dealer(2) + rescue, seed: 8)
  park(tab, "Digger", "G3")
  park(tab, "Pickup", "C2")
  expect chances(tab) == [
    "70% chance to free the tractor at F3, marked A",
    "83% chance to free the quad at D2, marked B",
  ]
}

test "a fifth job's twelve machines show their chance, and cost what the button says" {
  pile_up: List<Move> = [
    send(:pickup, "C2"), :pull, send(:hired_bulldozer, "C4"), :pull,
    send(:hired_bulldozer, "B4", towed: 1), send(:bulldozer, "E5", towed: 2),
    send(:hired_tank, "B2", towed: 2), :pull, send(:hired_tank, "D3", towed: 4), :pull,
    send(:quad, "C5", towed: 3), :pull, send(:hired_tank, "D1", towed: 5),
    send(:winch, "F2", towed: 6), send(:tractor, "D5", towed: 7), send(:hired_tank, "E1", towed: 6),
    send(:hired_tractor, "E4", towed: 4),
  ]
  tab = open_game(moves: give_up_without_dealer(4) + pile_up, seed: 26)

  // The truck comes free in 828,919,575,637 throws of 2,548,039,680,000.
  expect chances(tab) == ["33% chance to free the truck"] and profit(tab) == "−£4,700"

  // On a sixth pull, that's two tanks at £1,750, a hired tractor at £420, and £70 of diesel.
  tab.click("Pull! for £3,990")
  tab.click("Skip")
  expect profit(tab) == "−£5,690" and tab.count(css(".need")) == 4
}

test "abandoning says what it will cost, and then costs that" {
  tab = open_game(moves: sunk_tractor())
  tab.click("Abandon")
  expect tab.is_visible(
    "You lose the £800 fee. Leaving the tractor costs you £500. The dealer pays £350 for scrap, so the net cost is £150."
  )
  tab.click("Keep trying")
  expect profit(tab) == "−£50"
  walk_away(tab)
  expect tab.texts(css(".receipt dd")) == ["£0", "£0", "−£50", "−£500", "£350", "−£200"]
  go_to_next_job(tab)
  expect tab.texts(css(".machine.lost b")) == ["tractor"] and tab.is_disabled("Tractor")
  expect tab.texts(css(".pip")) == ["✗", "2", "3", "4", "5"]
}

test "abandoning with no machine sunk costs only the fee, and marks the job as unpaid" {
  tab = open_game()
  tab.click("Abandon")
  expect tab.texts(css("[role=alertdialog] p")) == ["You lose the £800 fee."]
  tab.click("Walk away")
  expect tab.texts(css(".pip"))[0] == "✗"
}

test "abandoning a straggler keeps the fee" {
  tab = open_game(moves: tank_on_tractor() + [:pull], seed: 5)
  tab.click("Abandon")
  expect tab.is_visible(
    "You keep the £800 fee. Leaving the quad costs you £150. The dealer pays £120 for scrap, so the net cost is £30."
  )
  tab.click("Walk away")
  expect tab.texts(css(".receipt dd")) == ["£800", "£0", "−£800", "−£150", "£120", "−£30"]
}

test "an answer doesn't abandon machines that another tab sank after the question" {
  tab = open_game(moves: big_pair(), seed: 2)
  tab.click("Abandon")
  pull(open_tab("/"))
  tab.click("Walk away")
  expect profit(tab) == "−£140"
}

test "the scrap follows what each wreck needs, and leaves out a machine that's parked" {
  tab = open_game(moves: [send(:hired_tank, "D3"), :pull])
  expect tab.texts(css(".stakes b")) == ["£2,000", "£200"]
  park(tab, "Quad", "D2")
  tab.click("Hook to the hired tank at D3")
  expect tab.texts(css(".stakes b")) == ["£2,000", "£200"]
  pull(tab)
  expect tab.texts(css(".need")) == ["needs 14", "needs 10", "needs 1"]
  expect tab.texts(css(".stakes b")) == ["£2,150", "£135"]
  walk_away(tab)
  expect profit(tab) == "−£2,525"
}
