import test_tabs { BrowserTab, css }
import ../playing { chances, open_game }
import ../rules/exact_odds { Tally, is_fair, tally }
import ../rules/openings { send }
import ../rules/players { careless_season }
import ../rules/season

with test_tabs

// The axis and a bar's dark outline cover almost 1 of its height, so it needs 2 to be seen.
fn is_bar_visible(tab: BrowserTab, number: Int) -> Bool {
  height = tab.attribute(css(".gauge:first-child rect:nth-of-type({number})"), "height")
  height?.to_float() is some(drawn) and drawn >= 2.0
}

test "a long shot's winning pull can be seen on its chart" {
  tab = open_game(moves: [send(:bulldozer, "D3"), :pull, send(:pickup, "E3", towed: 1)])

  // Of 72 throws, 48 leave the bulldozer stuck, and just a 6 and a 12 make 13.
  expect chances(tab) == ["1% chance to free the truck"]
  expect tab.count(css(".enough:nth-of-type(14)")) == 1 and is_bar_visible(tab, 14)
}

test "in a careless season, the gauge has the plain model's chance and shows every possible pull" {
  set_time_limit(5m)
  seed = u32(each(1..7))
  moves = careless_season(seed)
  before_pull = moves[..moves[..moves.size / 2].find_last_where(move => move == :pull) else 0]
  procession = season.replay(seed, before_pull).season.rescue.procession
  lead = procession.leads()[0]
  Tally { pulls, throws, wins, .. } = tally(procession.vehicles, lead)
  winning_pulls = pulls.count((total, _) => total >= procession.vehicles[lead].depth())

  tab = open_game(moves: before_pull, seed: seed)
  expect is_fair(tab.texts(css(".gauge b"))[0], wins, throws)
  expect tab.count(css(".gauge:first-child rect")) == if pulls.size == 1 { 0 } else { pulls.size }
  expect tab.count(css(".gauge:first-child .enough")) == winning_pulls
  for number in 1..=tab.count(css(".gauge:first-child rect")) { expect is_bar_visible(tab, number) }
}
