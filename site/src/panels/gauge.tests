import test_tabs { BrowserTab, css }
import ../playing { chances, open_game, send }

with test_tabs

// The axis and a bar's dark outline cover almost 1 of its height, so it needs 2 to be seen.
fn is_bar_visible(tab: BrowserTab, number: Int) -> Bool {
  height = tab.attribute(css(".gauge:first-child rect:nth-of-type({number})"), "height")
  height?.to_float() is some(drawn) and drawn >= 2.0
}

test "a long shot's winning pull can be seen on its chart" {
  tab = open_game(moves: [send(:bulldozer, "D3"), :pull, send(:pickup, "E3", towed: 1)])

  // Of 72 throws, 48 leave the bulldozer stuck, and just a 6 and a 12 make 13.
  expect chances(tab) == ["1% chance to free the truck"]
  expect tab.count(css(".enough:nth-of-type(14)")) == 1 and is_bar_visible(tab, 14)
}
