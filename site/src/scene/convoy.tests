// The preview of a machine that's about to be sent, or of a line that's about to be moved.
import test_tabs { BrowserTab, css }
import ../playing { open_game, park, pull }
import ../rules/openings { send }

with test_tabs

// These are as Chromium writes them. Purple is the paint of every hired machine.
const purple = "var(--paint)"
const white = "rgb(255, 255, 255)"
const lime = "rgb(212, 245, 66)"

fn previewed_line(tab: BrowserTab) -> Text? { tab.attribute(css(".preview .line"), "data-ends") }

fn has_color(tab: BrowserTab, line: Str, color: Str) -> Bool {
  tab.attribute(css(line), "style") is some(style) and style.contains(color)
}

test "a parked preview's line follows the hook that's pointed at, and Escape clears it all" {
  tab = open_game(moves: [send(:bulldozer, "D3"), :pull])
  park(tab, "Quad", "E3")
  expect tab.count(css(".preview [data-kind=quad]")) == 1
  expect previewed_line(tab) == "E3 C3" and tab.count(css(".preview .slack")) == 1
  tab.hover("Hook to the bulldozer at D3")
  expect previewed_line(tab) == "E3 D3" and tab.count(css(".preview .slack")) == 0
  tab.hover(css("h1"))
  expect tab.count(css(".preview [data-kind=quad]")) == 1
  expect tab.count(css(".preview .line, .preview .ends")) == 0
  tab.press("escape")
  expect tab.count(css(".preview, .offer")) == 0
}

test "hired machines' lines take turns at three colors, and a preview has its line's color" {
  tab = open_game(moves: [send(:hired_tractor, "D3"), send(:hired_tractor, "C2")])
  pull(tab)
  expect has_color(tab, "[data-ends='D3 C3']", purple)
  expect has_color(tab, "[data-ends='C2 C3']", white)
  tab.click("Hired tank")
  tab.hover("Park at E3")
  expect has_color(tab, ".preview .line", lime)
  tab.click("Cancel")
  tab.click("Move the line of the hired tractor at C2")
  expect previewed_line(tab) == "C2 D3" and has_color(tab, ".preview .line", white)
}
