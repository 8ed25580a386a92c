// Moving a sunk machine's line.
import test_tabs { BrowserTab, css, open_tab, wait }
import ./playing {
  chances, offers, offers_move, open_game, park, pick_line, profit, prompt, pull, saved_text, tows,
  walk_away,
}
import ./rules/machines { Kind }
import ./rules/openings { give_up_without_dealer, send, sunk_pair }
import ./rules/season { Move }

with test_tabs

// Parks a machine and hooks it to this vehicle, whether or not there's a choice.
fn hook(tab: BrowserTab, machine: Str, spot: Str, towed: Str) {
  park(tab, machine, spot)
  if tab.count(css(".offer")) > 0 { tab.click("Hook to the {towed}") }
  expect tows(tab, "{machine} at {spot}", towed)
}

fn gauge(tab: BrowserTab) -> Text { tab.texts(css(".gauge b")).join(" and ") }

fn bulldozer_on_pickup() -> List<Move> { sunk_pair() + [send(:bulldozer, "E3", towed: 1)] }

test "a line that's picked shows how far short each hook is, and cancelling changes nothing" {
  tab = open_game(moves: sunk_pair(), seed: each(1, 77))
  (screen, save) = (tab.screen(), tab.stored(:local, "season"))
  expect tab.texts(css(".need")) == ["needs 13", "needs 2", "needs 1"]
  pick_line(tab, "quad at C2")
  expect prompt(tab) == "Where should the quad's line go? Moving it is free."
  expect offers(tab) == ["2 short of freeing the pickup at D3, marked B hook"]
  expect tab.texts(css(".pin")) == ["Pickup at D3, marked B"]
  tab.click("Cancel")
  expect tab.screen() == screen and tab.stored(:local, "season") == save
  expect tows(tab, "Quad at C2", "truck at C3")
}

fn expect_pickup_on_quad(tab: BrowserTab) {
  expect gauge(tab) == "25%" and tab.count(css(".notice")) == 0
  expect tows(tab, "Pickup at D3", "quad at C2") and tows(tab, "Bulldozer at E3", "pickup at D3")
  expect tab.count(css(".line")) == 3 and tab.count(css("[data-ends='D3 C2']")) == 1
  expect tab.count(css(".eye")) == 1 and tab.count(css("[aria-label='Truck at C3'] .eye")) == 1
  expect tab.texts(css(".need")).map(need => need.replace("needs ", "")) == ["13", "2", "1"]
  expect profit(tab) == "−£30" and tab.texts(css(".stakes b")) == ["£400", "£335"]
  expect tab.is_visible("Pull! for £80")
}

test "a line moves to a later arrival for free, and stays after a reload and in another tab" {
  tab = open_game(moves: sunk_pair())
  other = open_tab("/")
  hook(tab, "Bulldozer", "E3", "pickup at D3")
  expect gauge(tab) == "14%"
  pick_line(tab, "pickup at D3")
  expect offers(tab) == ["25% hook"]
  tab.click("Hook to the quad at C2")
  expect_pickup_on_quad(tab)
  expect_pickup_on_quad(other)
  tab.reload()
  expect_pickup_on_quad(tab)
}

test "a line that was moved off the truck can only go back while the truck has room" {
  tab = open_game(moves: bulldozer_on_pickup() + [:move_line(1, 2)])
  hook(tab, "Digger", "C4", "truck at C3")
  expect gauge(tab) == "67%" and not offers_move(tab, "pickup at D3")
  tab.click("Recall from C4")
  pick_line(tab, "pickup at D3")
  expect offers(tab) == ["14% hook"]
  tab.click("Hook to the truck at C3")
  expect gauge(tab) == "14%"
}

test "a long line that's moved to a neighbor no longer loses pull" {
  tab = open_game(moves: [send(:quad, "D3"), send(:tractor, "D2"), :pull])
  hook(tab, "Bulldozer", "E2", "tractor at D2")
  expect gauge(tab) == "6%" and tab.count(css(".line.slack")) == 1
  pick_line(tab, "tractor at D2")
  tab.click("Hook to the quad at D3")
  expect gauge(tab) == "26%" and tab.count(css(".line.slack")) == 0
}

test "a line that's moved two patches loses pull, unless it's the winch's" {
  (kind, offer) = each((Kind.pickup, "12% hook −2"), (Kind.winch, "25% hook"))
  tab = open_game(moves: [send(:quad, "C4"), send(kind, "C2"), :pull])
  hook(tab, "Bulldozer", "D2", "{kind.name} at C2")
  expect gauge(tab) == "14%"
  pick_line(tab, "{kind.name} at C2")
  expect offers(tab) == [offer]
  expect tab.count(css(".preview .slack")) == Int(kind == :pickup)
  tab.click("Hook to the quad at C4")
  expect offer.starts_with(gauge(tab)) and tab.count(css(".line.slack")) == Int(kind == :pickup)
}

test "machines that are out of each other's reach don't offer the move" {
  tab = open_game(moves: [send(:quad, "D5"), send(:pickup, "C2"), :pull])
  expect tab.count(css(".need")) == 3 and tab.count(css(".line-picker, .movable")) == 0
}

test "a straggler can be hooked to another, which makes one chain" {
  sunk: List<Move> = [send(:quad, "F3"), send(:pickup, "D4"), :pull]
  between: List<Move> = [:abandon_for_scrap, :visit_dealer, :start_job]
  tab = open_game(moves: between + between + sunk, seed: 8)
  hook(tab, "Hired tank", "D2", "truck at E3")
  pull(tab)
  expect profit(tab) == "£720" and tab.count(css("[aria-label^=Truck]")) == 0
  hook(tab, "Bulldozer", "C4", "pickup at D4")
  expect gauge(tab) == "0% and 83%"
  pick_line(tab, "pickup at D4")
  expect offers(tab) == ["75% chance to free the quad at F3, marked A hook −2"]
  tab.click("Hook to the quad at F3")
  expect chances(tab) == ["75% chance to free the quad"] and not offers_move(tab, "pickup at D4")

  // The button that would get the focus back has gone, but the keys still work.
  tab.press("p")
  expect prompt(tab) == "Heave…"
}

test "a line can be picked, put back and moved with the keyboard alone, and keeps the focus" {
  tab = open_game(moves: bulldozer_on_pickup())
  tab.focus("New season")
  tab.press("tab")
  for (key, then_focused) in [
    ("enter", "Hook to the quad at C2"),
    ("escape", "Move the line of the pickup at D3"),
    ("space", "Hook to the quad at C2"),
    ("enter", "Move the line of the pickup at D3"),
  ] {
    tab.press(key)
    expect tab.is_focused(then_focused)
  }

  expect_pickup_on_quad(tab)
}

test "a held key only picks a line, and then only moves it once" {
  tab = open_game(moves: bulldozer_on_pickup())
  tab.focus("Move the line of the pickup at D3")
  for (chance, hooks) in [("14%", 1), ("25%", 0)] {
    tab.key_down("enter")
    for _ in 0..3 {
      wait(1s)
      tab.key_repeat("enter")
      expect gauge(tab) == chance and offers(tab).size == hooks
    }

    tab.key_up("enter")
  }
}

test "the hook that has the focus shows the new line, and fades the old one" {
  tab = open_game(moves: sunk_pair())
  pick_line(tab, "quad at C2")
  expect tab.count(css(".preview [data-ends='C2 D3']")) == 1
  expect tab.attribute(css(".faint"), "data-ends") == "C2 C3"
  pick_line(tab, "quad at C2")
  expect tab.count(css(".preview, .faint, .offer")) == 0
}

test "a line and a machine from the yard are never picked together" {
  tab = open_game(moves: sunk_pair())
  pick_line(tab, "quad at C2")
  expect not offers_move(tab, "pickup at D3")
  tab.click("Winch")
  expect tab.count(css(".line-picker, .movable")) == 0 and tab.is_visible("Park at E3")
  tab.click("Cancel")
  expect tab.count(css(".line-picker")) == 2 and tab.count(css(".movable")) == 2
}

test "no line moves while a pull is shown, or once the job is abandoned" {
  tab = open_game(moves: sunk_pair() + [send(:winch, "E3", towed: 1)])
  pick_line(tab, "pickup at D3")
  tab.press("p")
  expect tab.count(css(".line-picker, .offer")) == 0
  tab.press("escape")
  expect offers_move(tab, "pickup at D3")
  walk_away(tab)
  expect tab.count(css(".line-picker")) == 0
}

test "when two tabs each pick one of two lines, only the first moves, so there's no loop" {
  tab = open_game(moves: sunk_pair())
  pick_line(tab, "quad at C2")
  newer = saved_text(1, sunk_pair() + [:move_line(1, 2)])
  is_heard = each(true, false)
  tab.store(:local, "season", newer, is_heard: is_heard)
  if not is_heard { tab.click("Hook to the pickup at D3") }
  expect tab.stored(:local, "season") == newer and offers(tab).is_empty()
  expect tows(tab, "Quad at C2", "truck at C3") and not offers_move(tab, "quad at C2")
}

test "a new season in another tab drops a line that was picked" {
  tab = open_game(moves: sunk_pair())
  pick_line(tab, "quad at C2")
  tab.store(:local, "season", saved_text(2, []))
  expect prompt(tab) == "Your truck is stuck. Pick a machine below to pull it out."
}

test "a saved move that would close a loop is skipped, and reported" {
  tab = open_game(moves: sunk_pair() + [:move_line(1, 2), :move_line(2, 1)])
  expect tab.count(css(".notice")) == 1 and tows(tab, "Quad at C2", "truck at C3")
}

test "the prompt has a hint while a line can be picked, and the handbook has the rules" {
  hint = "To move a sunk machine's line, pick one whose label is outlined."
  tab = open_game(moves: sunk_pair()[..2])
  expect not tab.is_visible(hint)
  pull(tab)
  expect tab.is_visible(hint)
  pick_line(tab, "quad at C2")
  expect not tab.is_visible(hint)
  tab.press("?")
  expect tab.is_visible("Moving a line")
}

// The machines that are sent before each pull, which leave no room for a line near any bare ground.
fn dead_end() -> List<List<Move>> {
  [
    [send(:digger, "C4")],
    [],
    [send(:tractor, "D3", towed: 1), send(:quad, "E4", towed: 1)],
    [send(:bulldozer, "D2", towed: 2)],
    [send(:pickup, "E2", towed: 4)],
    [send(:hired_tractor, "G2", towed: 5), send(:hired_tank, "F3", towed: 4)],
    [send(:winch, "H3", towed: 3), send(:hired_tractor, "F4", towed: 7)],
    [send(:hired_tank, "H4", towed: 9)],
    [send(:hired_bulldozer, "H5", towed: 8), send(:hired_bulldozer, "H2", towed: 10)],
    [],
    [send(:hired_bulldozer, "G3", towed: 6)],
  ]
}

test "with no ground left in reach, you aren't told to give up while a line could make room" {
  tab = open_game(
    moves: give_up_without_dealer(1) + dead_end().flat_map(sent => sent + [Move.pull])
  )
  expect prompt(tab)
    == "There's no ground left in reach. Try moving a line to make room, or walk away."
  expect tab.is_disabled("Hired tank")
  pick_line(tab, "quad at E4")
  tab.click("Hook to the hired tank at F3")
  expect not tab.is_disabled("Hired tank")
}

test "on a phone, a finger moves a line, and the map, the chance and Pull stay where they were" {
  tab = open_game(moves: bulldozer_on_pickup())
  tab.resize(390, 800)
  places = tab.bounding_boxes(css("#bog, .prompt, #pull"))
  tab.tap("Move the line of the pickup at D3")
  expect tab.bounding_boxes(css("#bog, .prompt, #pull")) == places

  // The foot of the hook's label lies over the machine that was picked.
  tab.tap(css(".offer small"))
  expect_pickup_on_quad(tab)
  expect tab.bounding_boxes(css("#bog, .prompt, #pull")) == places
  expect not tab.overflows_horizontally(css("html"))
}
