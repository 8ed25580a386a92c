import test_tabs { css, open_tab }

with test_tabs

test "the yard shows each machine's die, price and weight" {
  tab = open_tab("/")
  expect tab.texts(css(".machine .die")).join(" ") == "d4 d6 d6 d8 d10 d12 d8 d12 d20"
  expect tab.texts(css("[data-kind=digger] small")) == ["£60 a pull", "sinks 4"]
  expect tab.attribute("Digger", "data-tip")
    == "Rolls 1 to 10, for £60 a pull. Sinks 4 deep, and then takes 2 lines. Costs £700 to abandon, before scrap."
}

test "picking a machine twice puts it back" {
  tab = open_tab("/")
  tab.click("Digger")
  tab.click("Quad")
  expect tab.texts(css(".machine[aria-pressed=true] b")) == ["quad"]
  tab.click("Quad")
  expect tab.count(css(".machine[aria-pressed=true]")) == 0
}
