import test_tabs { css }
import ../playing { open_game, sunk_tractor }

with test_tabs

test "the first job's ground is drawn as it's planned" {
  tab = open_game()
  expect tab.count(css(".patch")) == 40 and tab.count(css(".patch.firm")) == 8
  expect tab.count(css(".patch.firm[data-spot=E3]")) == 1
  expect tab.texts(css(".need")) == ["needs 12"] and tab.count(css(".eye")) == 2
}

test "a chain is drawn with its depths, its lines and the ground that it has churned" {
  tab = open_game(moves: sunk_tractor())
  expect tab.texts(css(".need")) == ["needs 14", "needs 3"]
  expect tab.count(css(".eye")) == 1 and tab.count(css("[aria-label='Truck at C3'] .eye")) == 1
  expect tab.count(css(".sunk")) == 2 and tab.count(css(".sunk[data-kind=tractor]")) == 1
  expect tab.count(css(".patch.churned[data-spot=E3]")) == 1

  // C3, D3 and E3 are centered on 320, 440 and 560.
  expect tab.count(css(".line")) == 2
  expect tab.attribute(css("[data-ends='D3 C3'] .edge"), "d") == "M408 355Q380 362 352 358"
  expect tab.attribute(css("[data-ends='E3 D3'] .edge"), "d") == "M528 355Q500 362 472 358"
}

test "only a machine that hasn't sunk can be recalled, and it stays recalled after a reload" {
  tab = open_game(moves: sunk_tractor())
  expect tab.count(css(".recall")) == 1 and tab.is_disabled("Digger")
  tab.click("Recall from E3")
  tab.reload()
  expect tab.count(css(".line")) == 1
  expect not tab.is_disabled("Digger") and tab.is_disabled("Tractor")
}
