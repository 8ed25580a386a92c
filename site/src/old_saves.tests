// Seasons that were saved before there was a dealer. The texts are as that page wrote them.
import test_tabs { css }
import ./playing { deals, open_save, park, profit, pull, walk_away }

with test_tabs

const bulldozer_to_d3 = `{"send":{"kind":"bulldozer","spot":{"column":3,"row":2},"towed":0}}`

fn old_save(later_moves: Str) -> Text {
  `{"seed":1,"moves":[` + "{bulldozer_to_d3},{later_moves}]}"
}

test "an old season opens as it was left, and only its later wrecks earn scrap" {
  tab = open_save(old_save(`"pull","abandon","move_on"`))
  expect tab.is_visible("Job 2 of 5 · pays £1,200") and profit(tab) == "−£1,080"
  expect tab.count(css(".notice")) == 0
  park(tab, "Tractor", "C3")
  pull(tab)
  walk_away(tab)
  expect profit(tab) == "−£1,270"
  tab.reload()
  expect profit(tab) == "−£1,270" and tab.count(css(".notice")) == 0
  tab.click("On to the dealer")
  expect deals(tab, :tractor) == ["Buy a tractor, for £250"]
  expect deals(tab, :bulldozer) == ["Buy a bulldozer, for £500"]
}

test "an old season's machines that are still in the mud earn scrap" {
  tab = open_save(old_save(`"pull"`))
  walk_away(tab)
  expect profit(tab) == "−£580"
}

test "an old season that was left on a receipt earns no scrap, and goes on to the dealer" {
  tab = open_save(old_save(`"pull","abandon"`))
  expect tab.texts(css(".receipt dd")) == ["£0", "£0", "−£80", "−£1,000", "£0", "−£1,080"]
  tab.click("On to the dealer")
  expect tab.is_visible("The dealer") and profit(tab) == "−£1,080"
}
