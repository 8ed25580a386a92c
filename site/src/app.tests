import test_tabs { BrowserTab, css, wait }
import ./playing { chances, open_game, profit }
import ./rules/openings { big_pair, give_up_without_dealer, lines_in_a_row, tank_on_tractor }
import ./rules/season

with test_tabs

test "the first job in the README goes as it says, whichever way the dice fall" {
  set_time_limit(2m)
  is_lucky = each(true, false)
  tab = open_game(seed: if is_lucky { 1 } else { 2 })
  expect tab.texts(css(".need")) == ["needs 12"]
  for (machine, spot, offer) in [("Bulldozer", "D3", "8% soft"), ("Digger", "C2", "54% soft")] {
    tab.click(machine)
    expect tab.texts(css("[aria-label='Park at {spot}']")) == [offer]
    tab.click("Park at {spot}")
  }

  expect chances(tab) == ["54% chance to free the truck"]
  tab.click("Pull! for £140")
  wait(20s)
  if is_lucky {
    expect tab.is_visible("Out in one!") and profit(tab) == "£660"
  } else {
    expect tab.texts(css(".need")) == ["needs 13", "needs 5", "needs 4"] and profit(tab) == "−£140"
  }
}

test "the sound stays off after a reload" {
  tab = open_game()
  tab.click("Turn sound off")
  tab.reload()
  tab.click("Turn sound on")
  expect tab.is_visible("Turn sound off")
}

test "a job fits a phone" {
  tab = open_game(moves: tank_on_tractor())
  tab.resize(360, 740)
  expect not tab.overflows_horizontally(css("html"))
}

test "on a phone, pulling scrolls back up to the bog" {
  tab = open_game(moves: big_pair())
  tab.resize(360, 600)
  tab.click("Pull! for £140")
  wait(1s)
  expect tab.bounding_box(css("#bog")).y >= 0.0
}

fn expect_ready_to_pull(tab: BrowserTab) {
  boxes = tab.bounding_boxes(css("#bog, .gauge figcaption, #pull"))
  expect boxes.size == 3 and not boxes[1].overlaps(boxes[2])
  expect boxes.all(box => box.y >= 0.0 and box.y + box.height <= 800.0)
  expect not tab.overflows_horizontally(css("html"))
}

test "at 390 by 800, the map, the chance and Pull are in view together" {
  tab = open_game(moves: lines_in_a_row())
  tab.resize(390, 800)
  expect tab.texts(css(".gauge b")) == ["0%"]
  expect_ready_to_pull(tab)
}

test "on a phone, parking brings the map, the chance and Pull into view, even under a notice" {
  set_time_limit(3m)
  moves = give_up_without_dealer(each(0..5))
  first = season.replay(1, moves).season.placements(:hired_tank)[0]

  tab = open_game(moves: moves)
  tab.resize(390, 800)
  tab.focus("Read all the rules")
  tab.click("Hired tank")
  tab.click("Park at {first.spot.label()}")
  wait(1s)
  expect_ready_to_pull(tab)

  // This pull has nothing to pull with, so it's skipped and reported.
  tab.store(:local, "season", playing.saved_text(1, moves + [:pull, :send(first)]))
  tab.reload()
  wait(1s)
  expect tab.count(css(".notice")) == 1
  expect_ready_to_pull(tab)
}

test "clicking at random never breaks a visit to the dealer" {
  set_time_limit(3m)
  tab = open_game(moves: big_pair() + [:pull, :abandon_for_scrap, :visit_dealer], seed: 2)
  tab.run_random_steps(40)
}

test "clicking at random never breaks the page" {
  set_time_limit(3m)
  tab = open_game(moves: big_pair() + [:pull], seed: 2)
  tab.run_random_steps(60)
}
