import test_tabs { css, open_tab, wait }
import ./playing { deals, go_to_next_job, open_game, park, profit, pull, walk_away }
import ./rules/openings { give_up_without_dealer }
import ./rules/season { Move }

with test_tabs

test "leaving each of the first four jobs leads to the dealer, who shows the next" {
  set_time_limit(2m)
  tab = open_game()
  for at, facts in [
    "Heron's Causeway|£1,200|Midday sun, settles 1 a pull|Needs 9, room for 1 line",
    "The Wedding Cake|£1,500|Mist, settles 1 a pull|Needs 18, room for 3 lines",
    "Festival Field|£2,000|Rain, settles 2 a pull|Needs 14, room for 2 lines",
    "Old Bottomless|£3,000|Clear dusk, settles 1 a pull|Needs 21, room for 2 lines",
  ] {
    walk_away(tab)
    tab.click("On to the dealer")
    expect tab.texts(css(".next h3, .next dd")).join("|") == facts
    expect tab.count(css(".pip.unpaid")) == at + 1 and tab.count(css(".pip.current")) == 0
    tab.click("Start job {at + 2}")
  }

  walk_away(tab)
  expect not tab.is_visible("On to the dealer")
  tab.click("Close the books")
  expect tab.is_visible("Five jobs later, you've made £0")
}

test "the dealer's map is the next job's, and nothing can be sent to it yet" {
  tab = open_game(moves: [Move.abandon_for_scrap, Move.visit_dealer])
  expect tab.count(css(".noon .patch.firm[data-spot=C4]")) == 1
  expect tab.texts(css("[aria-label='Truck at B3'] .need")) == ["needs 9"]
  for key in ["1", "p"] { tab.press(key) }
  expect tab.count(css(".offer")) == 0 and profit(tab) == "£0"
}

test "a visit survives a reload, and is shared between tabs" {
  tab = open_game(moves: give_up_without_dealer(1) + [:abandon_for_scrap])
  other = open_tab("/")
  tab.click("On to the dealer")
  tab.reload()
  expect tab.is_visible("The dealer") and other.is_visible("The dealer")
  other.click("Start job 3")
  expect tab.is_visible("Job 3 of 5 · pays £1,500")
}

test "a season in which the tractor is lost, replaced, fitted and lost again" {
  set_time_limit(3m)
  tab = open_game(seed: each(1, 77))
  park(tab, "Tractor", "D3")
  pull(tab)
  expect tab.texts(css(".stakes b")) == ["£500", "£350"]
  walk_away(tab)
  expect profit(tab) == "−£190"

  tab.click("On to the dealer")
  (buy_tractor, buy_tracks) =
    ("Buy a tractor, for £250", "Buy wide tracks for the tractor, for £200")
  take_backs: List<Text> = [
    "Take back a tractor and its fitting, for £450",
    "Take back wide tracks for the tractor, for £200",
  ]
  for label in [buy_tractor, buy_tracks] { tab.click(label) }
  expect profit(tab) == "−£640" and deals(tab, :tractor) == take_backs
  tab.click(take_backs[0])
  expect profit(tab) == "−£190" and deals(tab, :tractor) == [buy_tractor]
  for label in [buy_tractor, buy_tracks] { tab.click(label) }
  tab.reload()
  expect profit(tab) == "−£640" and deals(tab, :tractor) == take_backs

  tab.click("Start job 2")
  park(tab, "Tractor", "C3")
  pull(tab)
  expect tab.texts(css(".need")) == ["needs 10", "needs 2"]
  expect tab.texts(css(".stakes b")) == ["£500", "£400"]
  walk_away(tab)
  expect profit(tab) == "−£780"
  tab.click("On to the dealer")
  expect deals(tab, :tractor) == [buy_tractor] and tab.count(css(".fitted, .bought")) == 0

  tab.click("Start job 3")
  for number in 3..=5 {
    walk_away(tab)
    if number < 5 { go_to_next_job(tab) } else { tab.click("Close the books") }
  }

  expect tab.texts(css("thead th")).join("|")
    == "Job|Pulls|Fee|Purchases|Diesel and hire|Machines lost|Scrap|Profit"
  books = tab.texts(css("tbody tr > *"))
  expect books[..8].join("|") == "The Shortcut|1|£0|£0|−£40|−£500|£350|−£190"
  expect books[8..16].join("|") == "Heron's Causeway|1|£0|−£450|−£40|−£500|£400|−£590"
  expect profit(tab) == "−£780" and tab.texts(css(".survivors .lost")) == ["Tractor lost"]
}

test "a visit can be made with the keyboard alone" {
  tab = open_game(moves: [Move.abandon_for_scrap])
  tab.press("enter")
  expect tab.is_focused(css(".visit h2"))
  for key in ["tab", "enter"] { tab.press(key) }
  expect tab.texts(css(".fitted")) == ["Has a big engine"] and profit(tab) == "−£60"
  wait(1s)
  for key in ["tab", "enter"] { tab.press(key) }
  expect profit(tab) == "£0"

  // The six machines have 22 fittings between them.
  for _ in 0..23 { tab.press("tab") }
  tab.press("enter")
  expect tab.is_visible("Job 2 of 5 · pays £1,200")
}

test "on a phone, the visit fits, and the till never hides the button that has the focus" {
  set_time_limit(2m)
  tab = open_game(moves: [Move.abandon_for_scrap])
  tab.resize(390, 800)
  tab.click("On to the dealer")
  expect not tab.overflows_horizontally(css("html"))
  for _ in 0..22 {
    tab.press("tab")
    (button, till) = (tab.bounding_box(css(".deal:focus")), tab.bounding_box(css(".till")))
    expect button.y >= 0.0 and button.y + button.height <= till.y and till.y + till.height <= 800.5
  }
}
