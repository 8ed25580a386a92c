import test_tabs { css, open_tab }
import ./playing { give_up, open_game, profit, walk_away }
import ./rules/season { Move }

with test_tabs

test "leaving each of the first four jobs leads to the dealer, who shows the next" {
  set_time_limit(2m)
  tab = open_game()
  for at, facts in [
    "Heron's Causeway|£1,200|Midday sun, settles 1 a pull|Needs 9, room for 1 line",
    "The Wedding Cake|£1,500|Mist, settles 1 a pull|Needs 18, room for 3 lines",
    "Festival Field|£2,000|Rain, settles 2 a pull|Needs 14, room for 2 lines",
    "Old Bottomless|£3,000|Clear dusk, settles 1 a pull|Needs 21, room for 2 lines",
  ] {
    walk_away(tab)
    tab.click("On to the dealer")
    expect tab.texts(css(".next h3, .next dd")).join("|") == facts
    expect tab.count(css(".pip.unpaid")) == at + 1 and tab.count(css(".pip.current")) == 0
    tab.click("Start job {at + 2}")
  }

  walk_away(tab)
  expect not tab.is_visible("On to the dealer")
  tab.click("Close the books")
  expect tab.is_visible("Five jobs later, you've made £0")
}

test "the dealer's map is the next job's, and nothing can be sent to it yet" {
  tab = open_game(moves: [Move.abandon_for_scrap, Move.visit_dealer])
  expect tab.count(css(".noon .patch.firm[data-spot=C4]")) == 1
  expect tab.texts(css("[aria-label='Truck at B3'] .need")) == ["needs 9"]
  for key in ["1", "p"] { tab.press(key) }
  expect tab.count(css(".offer")) == 0 and profit(tab) == "£0"
}

test "a visit survives a reload, and is shared between tabs" {
  tab = open_game(moves: give_up(1) + [:abandon_for_scrap])
  other = open_tab("/")
  tab.click("On to the dealer")
  tab.reload()
  expect tab.is_visible("The dealer") and other.is_visible("The dealer")
  other.click("Start job 3")
  expect tab.is_visible("Job 3 of 5 · pays £1,500")
}
