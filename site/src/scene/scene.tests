import test_tabs { BoundingBox, css }
import ../playing { open_game }
import ../rules/openings { lines_in_a_row, sunk_tractor }

with test_tabs

test "the first job's ground is drawn as it's planned" {
  tab = open_game()
  expect tab.count(css(".patch")) == 40 and tab.count(css(".patch.firm")) == 8
  expect tab.count(css(".patch.firm[data-spot=E3]")) == 1
  expect tab.texts(css(".need")) == ["needs 12"] and tab.count(css(".eye")) == 2
}

test "a chain is drawn with its depths, its lines and the ground that it has churned" {
  tab = open_game(moves: sunk_tractor())
  expect tab.texts(css(".need")) == ["needs 14", "needs 3"]
  expect tab.count(css(".eye")) == 1 and tab.count(css("[aria-label='Truck at C3'] .eye")) == 1
  expect tab.count(css(".sunk")) == 2 and tab.count(css(".sunk[data-kind=tractor]")) == 1
  expect tab.count(css(".patch.churned[data-spot=E3]")) == 1

  // C3, D3 and E3 are centered on 320, 440 and 560.
  expect tab.count(css(".line")) == 2
  expect tab.attribute(css("[data-ends='D3 C3'] .edge"), "d") == "M400 354Q380 342 360 354"
  expect tab.attribute(css("[data-ends='E3 D3'] .edge"), "d") == "M520 354Q500 342 480 354"
}

test "only a machine that hasn't sunk can be recalled, and it stays recalled after a reload" {
  tab = open_game(moves: sunk_tractor())
  expect tab.count(css(".recall")) == 1 and tab.is_disabled("Digger")
  tab.click("Recall from E3")
  tab.reload()
  expect tab.count(css(".line")) == 1
  expect not tab.is_disabled("Digger") and tab.is_disabled("Tractor")
}

fn has_middle_in(mark: BoundingBox, area: BoundingBox) -> Bool {
  (x, y) = (mark.x + mark.width / 2.0, mark.y + mark.height / 2.0)
  area.x < x < area.x + area.width and area.y < y < area.y + area.height
}

test "three lines in a row each have an arrow on their machine, and a ring on what it tows" {
  tab = open_game(moves: lines_in_a_row())
  tab.resize(each(390, 1280), 800)
  tags = tab.bounding_boxes(css(".tag"))
  expect tab.count(css(".line")) == 3
  for (from, to) in [("D3", "C3"), ("E3", "C3"), ("F3", "D3")] {
    for (part, spot) in [("arrow", from), ("ring", to)] {
      mark = tab.bounding_box(css(".ends[data-from={from}] .{part}"))
      expect has_middle_in(mark, tab.bounding_box(css("[data-spot={spot}] .top")))
      expect mark.width >= 7.0 and not tags.any(tag => has_middle_in(mark, tag))
    }
  }
}
