import test_tabs { css, open_tab }
import ../playing { deals, open_game, park, profit, pull, saved_text, send, walk_away }
import ../rules/season { Move }

with test_tabs

// This arrives at the dealer's with −£190.
fn lost_tractor() -> List<Move> {
  [send(:tractor, "D3"), :pull, :abandon_for_scrap, :visit_dealer]
}

test "a lost machine can be replaced, and taken back until the visit ends" {
  tab = open_game(moves: lost_tractor())
  expect deals(tab, :tractor) == ["Buy a tractor, for £250"] and profit(tab) == "−£190"
  tab.click("Buy a tractor, for £250")
  expect profit(tab) == "−£440" and tab.count(css(".bay.lost")) == 0
  expect tab.texts(css(".till b")) == ["£250", "−£440"]
  tab.click("Take back a tractor, for £250")
  expect profit(tab) == "−£190" and tab.texts(css(".bay.lost h3")) == ["Tractor"]
  tab.click("Buy a tractor, for £250")
  tab.click("Start job 2")
  park(tab, "Tractor", "C3")
  pull(tab)
  walk_away(tab)
  expect tab.texts(css(".receipt dd")) == ["£0", "−£250", "−£40", "−£500", "£350", "−£440"]
  tab.click("On to the dealer")
  expect deals(tab, :tractor) == ["Buy a tractor, for £250"] and profit(tab) == "−£630"
}

test "a hired machine that was lost isn't for sale" {
  sunk: List<Move> = [send(:hired_tank, "D3"), :pull, send(:quad, "D2", towed: 1), :pull]
  tab = open_game(moves: sunk + [:abandon_for_scrap, :visit_dealer])
  expect deals(tab, :quad) == ["Buy a quad, for £75"] and profit(tab) == "−£2,525"
  expect not tab.screen().lower_ascii().contains("tank")
}

test "a double click or a held key makes one deal" {
  tab = open_game(moves: lost_tractor())
  tab.double_click("Buy a tractor, for £250")
  expect profit(tab) == "−£440"
  tab.focus("Take back a tractor, for £250")
  tab.key_down("enter")
  tab.key_repeat("enter")
  tab.key_up("enter")
  expect profit(tab) == "−£190" and tab.is_focused(css(".bay[data-kind=tractor]"))
}

test "two tabs share their purchases, and one that's behind isn't charged or refunded again" {
  tab = open_game(moves: lost_tractor())
  other = open_tab("/")
  other.click("Buy a tractor, for £250")
  expect profit(tab) == "−£440"
  other.close()

  bought = lost_tractor() + [:buy(:replacement(:tractor))]
  returned = saved_text(1, bought + [:take_back(:replacement(:tractor))])
  tab.store(:local, "season", returned, is_heard: false)
  tab.click("Take back a tractor, for £250")
  expect profit(tab) == "−£190" and tab.stored(:local, "season") == returned
  tab.store(:local, "season", saved_text(1, bought), is_heard: false)
  tab.click("Buy a tractor, for £250")
  expect profit(tab) == "−£440" and tab.stored(:local, "season") == saved_text(1, bought)
}
