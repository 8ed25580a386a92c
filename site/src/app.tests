import test_tabs { css, open_tab }

with test_tabs

test "the first job's ground is drawn as it's planned" {
  tab = open_tab("/")
  expect tab.count(css(".patch")) == 40 and tab.count(css(".patch.firm")) == 8
  expect tab.count(css(".patch.firm[data-spot=E3]")) == 1
}
