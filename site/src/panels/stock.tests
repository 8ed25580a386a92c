import test_tabs { css, open_tab }
import ../playing { chances, deals, open_game, park, profit, pull, saved_text, walk_away }
import ../rules/machines
import ../rules/openings { send }
import ../rules/season { Move }

with test_tabs

// This arrives at the dealer's with −£190.
fn lost_tractor() -> List<Move> {
  [send(:tractor, "D3"), :pull, :abandon_for_scrap, :visit_dealer]
}

test "a lost machine can be replaced, and taken back until the visit ends" {
  tab = open_game(moves: lost_tractor())
  expect deals(tab, :tractor) == ["Buy a tractor, for £250"] and profit(tab) == "−£190"
  tab.click("Buy a tractor, for £250")
  expect profit(tab) == "−£440" and tab.count(css(".bay.lost")) == 0
  expect tab.texts(css(".till b")) == ["£250", "−£440"]
  tab.click("Take back a tractor, for £250")
  expect profit(tab) == "−£190" and tab.texts(css(".bay.lost h3")) == ["Tractor"]
  tab.click("Buy a tractor, for £250")
  tab.click("Start job 2")
  park(tab, "Tractor", "C3")
  pull(tab)
  walk_away(tab)
  expect tab.texts(css(".receipt dd")) == ["£0", "−£250", "−£40", "−£500", "£350", "−£440"]
  tab.click("On to the dealer")
  expect deals(tab, :tractor) == ["Buy a tractor, for £250"] and profit(tab) == "−£630"
}

test "a hired machine that was lost isn't for sale" {
  sunk: List<Move> = [send(:hired_tank, "D3"), :pull, send(:quad, "D2", towed: 1), :pull]
  tab = open_game(moves: sunk + [:abandon_for_scrap, :visit_dealer])
  expect deals(tab, :quad) == ["Buy a quad, for £75"] and profit(tab) == "−£2,525"
  expect not tab.screen().lower_ascii().contains("tank")
}

test "a double click or a held key makes one deal" {
  tab = open_game(moves: lost_tractor())
  tab.double_click("Buy a tractor, for £250")
  expect profit(tab) == "−£440"
  tab.focus("Take back a tractor, for £250")
  tab.key_down("enter")
  tab.key_repeat("enter")
  tab.key_up("enter")
  expect profit(tab) == "−£190" and tab.is_focused(css(".bay[data-kind=tractor]"))
}

test "two tabs share their purchases, and one that's behind isn't charged or refunded again" {
  tab = open_game(moves: lost_tractor())
  other = open_tab("/")
  other.click("Buy a tractor, for £250")
  expect profit(tab) == "−£440"
  other.close()

  bought = lost_tractor() + [:buy(:replacement(:tractor))]
  returned = saved_text(1, bought + [:take_back(:replacement(:tractor))])
  tab.store(:local, "season", returned, is_heard: false)
  tab.click("Take back a tractor, for £250")
  expect profit(tab) == "−£190" and tab.stored(:local, "season") == returned
  tab.store(:local, "season", saved_text(1, bought), is_heard: false)
  tab.click("Buy a tractor, for £250")
  expect profit(tab) == "−£440" and tab.stored(:local, "season") == saved_text(1, bought)
}

test "each machine is offered the fittings that suit it, at two fifths of its value" {
  tab = open_game(moves: lost_tractor() + [:buy(:replacement(:tractor))])
  prices = machines.fleet.map(
    kind => tab.texts(css("[data-kind={kind.name}] .deal:not(.bought) b")).join(" ")
  )
  expect prices == [
    "£60 £60 £60", "£100 £100 £100 £100", "£160 £160 £160", "£200 £200 £200 £200",
    "£280 £280 £280 £280", "£400 £400 £400 £400",
  ]
  expect tab.texts(css("[data-kind=quad] .deal small"))
    == ["rolls a d6", "loses no pull", "takes 2 lines"]
  expect tab.texts(css("[data-kind=winch] .deal small"))
    == ["rolls a d8", "sinks 1", "takes 2 lines"]
}

test "a fitting can be taken back for another, but not after its visit" {
  tab = open_game(moves: lost_tractor())
  tab.click("Buy a big engine for the digger, for £280")
  expect tab.texts(css(".bay[data-kind=digger] .die")) == ["d12"] and profit(tab) == "−£470"
  tab.click("Take back a big engine for the digger, for £280")
  expect tab.texts(css(".bay[data-kind=digger] .die")) == ["d10"] and profit(tab) == "−£190"
  tab.click("Buy a towing eye for the digger, for £280")
  tab.click("Start job 2")
  walk_away(tab)
  tab.click("On to the dealer")
  expect tab.texts(css(".fitted")) == ["Has a towing eye"] and deals(tab, :digger).is_empty()
  expect tab.texts(css("[data-kind=digger] .figures")) == ["sinks 4, takes 3 lines"]
}

test "the chances are those of the machines as they're fitted" {
  tab = open_game(moves: [Move.abandon_for_scrap, Move.visit_dealer], seed: each(1, 2))
  tab.click("Buy a towing eye for the quad, for £60")
  tab.click("Buy a big engine for the bulldozer, for £400")
  tab.click("Buy a cable drum for the digger, for £280")
  expect profit(tab) == "−£740"
  tab.click("Start job 2")
  tab.click("Bulldozer")
  expect tab.texts(css("[aria-label='Park at C3']")) == ["43% soft"]
  tab.click("Digger")
  expect tab.texts(css("[aria-label='Park at D3']")) == ["20% soft"]
  park(tab, "Quad", "C3")
  pull(tab)
  expect tab.texts(css(".need")) == ["needs 10", "needs 1"] and tab.count(css(".eye")) == 2
  park(tab, "Digger", "D2")
  expect chances(tab) == ["25% chance to free the truck"]
  park(tab, "Bulldozer", "D3")
  expect chances(tab) == ["82% chance to free the truck"]
  expect tab.is_visible("There's no room for another line. Pull when you dare.")
}
