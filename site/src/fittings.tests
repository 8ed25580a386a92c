// A fitting shows wherever its machine does.
import test_tabs { css }
import ./playing { open_game, park, prompt, pull, walk_away }
import ./rules/openings { give_up_without_dealer, send }
import ./rules/season { Move }

with test_tabs

// This starts the second job.
fn fitted_out() -> List<Move> {
  [
    :abandon_for_scrap,
    :visit_dealer,
    :buy(:fitting(:quad, :towing_eye)),
    :buy(:fitting(:tractor, :wide_tracks)),
    :buy(:fitting(:digger, :cable_drum)),
    :buy(:fitting(:bulldozer, :big_engine)),
    :start_job,
  ]
}

test "the yard's cards follow the fittings, and a hired machine of the same make has none" {
  tab = open_game(moves: fitted_out())
  expect tab.texts(css(".machine .die")).join(" ") == "d4 d6 d6 d8 d10 d14 d8 d12 d20"
  expect tab.texts(css(".its-fitting")) == ["towing eye", "wide tracks", "cable drum", "big engine"]
  expect tab.texts(css(".machine[data-kind=tractor] small")) == ["£40 a pull", "sinks 2"]
  expect tab.texts(css(".machine[data-kind=hired_tractor] small")) == ["£120 a pull", "sinks 3"]
}

test "a card's tip and the handbook describe a machine as it's fitted" {
  tab = open_game(moves: fitted_out())
  descriptions = [
    (
      "Quad",
      "Has a towing eye. Rolls 1 to 4, for £10 a pull. Sinks 1 deep, and then takes 2 lines.",
    ),
    (
      "Tractor",
      "Has wide tracks. Rolls 1 to 8, for £40 a pull. Sinks 2 deep, and then takes 1 line.",
    ),
    (
      "Digger",
      "Has a cable drum. Rolls 1 to 10, for £60 a pull. Reaches 2 patches, and loses no pull.",
    ),
    ("Bulldozer", "Has a big engine. Rolls 1 to 14, for £80 a pull. Sinks 5 deep,"),
  ]
  for (title, start) in descriptions {
    expect tab.attribute(title, "data-tip") is some(tip) and tip.starts_with(start)
  }

  tab.click("Rules")
  entries = tab.texts(css(".handbook li p"))
  for (title, start) in descriptions {
    expect entries.any(it => it.starts_with("{title}. {start}"))
  }

  expect tab.is_visible("The dealer") and tab.is_visible("Big engine. Its die has two more sides.")
}

test "a machine with a cable drum isn't told that a long line loses pull" {
  tab = open_game(moves: fitted_out())
  tab.click("Tractor")
  expect prompt(tab).ends_with("A long line loses 2 pull.")
  tab.click("Digger")
  expect prompt(tab).ends_with("Its line never loses pull.")
}

test "a fitting is seen in the bog, and its die in the story of the pull" {
  tab = open_game(moves: fitted_out())
  park(tab, "Bulldozer", "C3")
  expect tab.count(css(".fitted[data-at=C3] [data-fitting=big_engine]")) == 1
  expect tab.texts(
    css("[aria-label='Bulldozer with a big engine at C3, towing the truck at B3'] .die")
  ) == ["d14"]
  pull(tab)
  expect tab.count(css(".telling .die.sides-14")) == 1
}

test "a fitting is lost with its machine" {
  tab = open_game(moves: fitted_out() + [send(:tractor, "C3"), :pull])
  expect tab.count(css(".fitted[data-at=C3] [data-fitting=wide_tracks]")) == 1
  walk_away(tab)
  expect tab.texts(css(".its-fitting")) == ["towing eye", "cable drum", "big engine"]
  expect tab.texts(css(".machine[data-kind=tractor] small")) == ["lost", "sinks 3"]
}

test "the ending shows the fittings that came home, and its books fit a phone" {
  tab = open_game(moves: fitted_out() + [send(:tractor, "C3"), :pull] + give_up_without_dealer(4))
  tab.resize(390, 800)
  expect tab.count(css(".survivors [data-fitting]")) == 3
  expect tab.count(css(".survivors .lost [data-fitting]")) == 0
  expect not tab.overflows_horizontally(css("html"))
}
