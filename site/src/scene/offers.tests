import test_tabs { BoundingBox, BrowserTab, css }
import ../playing { chances, open_game, park }
import ../rules/exact_odds { Prospect, is_fair, prospect }
import ../rules/machines { Kind }
import ../rules/openings { give_up_without_dealer, send }
import ../rules/players { careless_season, careless_stragglers, restless_season }
import ../rules/procession { Vehicle }
import ../rules/season { Move, Season }

with test_tabs

// What an offer says, which includes the words that only a screen reader gets.
fn offer(tab: BrowserTab, label: Str) -> Text { tab.texts(css("[aria-label='{label}']")).join("") }

// The bulldozer needs 5, and the truck 13.
fn sunk_bulldozer() -> List<Move> { [send(:bulldozer, "D3"), :pull] }

test "an offer that stalls says what the first vehicle to stay stuck would lack" {
  tab = open_game(moves: sunk_bulldozer())
  tab.click("Quad")
  expect offer(tab, "Park at E3") == "1 short of freeing the bulldozer at D3, marked B firm"
  expect offer(tab, "Park at F3") == "3 short of freeing the bulldozer at D3, marked B soft −2"
  tab.click("Park at E3")
  expect offer(tab, "Hook to the truck at C3")
    == "11 short of freeing the truck at C3, marked A hook −2"
  expect offer(tab, "Hook to the bulldozer at D3")
    == "1 short of freeing the bulldozer at D3, marked B hook"
}

test "an offer stalls unless it frees its line with the help of the other lines" {
  tab = open_game(moves: sunk_bulldozer())
  tab.click("Pickup")
  expect offer(tab, "Park at E3") == "1% firm"
  expect offer(tab, "Park at F3") == "1 short of freeing the bulldozer at D3, marked B soft −2"
  park(tab, "Quad", "E3")
  tab.click("Hook to the bulldozer at D3")
  tab.click("Pickup")
  expect offer(tab, "Park at F3") == "3% soft −2"
}

test "an offer that stalls doesn't take the credit for another line's chance" {
  tab = open_game(moves: sunk_bulldozer() + [send(:hired_tank, "C2")])
  tab.click("Quad")
  expect offer(tab, "Park at E3") == "1 short of freeing the bulldozer at D3, marked B firm"
  expect chances(tab) == ["40% chance to free the truck"]
  tab.click("Park at E3")
  expect tab.is_visible("Recall from E3") and chances(tab) == ["40% chance to free the truck"]
}

test "an offer can free the vehicle that it's hooked to, and stall at the next" {
  tab = open_game(moves: [send(:hired_tank, "D3"), :pull, send(:quad, "D2", towed: 1), :pull])
  expect tab.texts(css(".need")) == ["needs 14", "needs 10", "needs 1"]
  park(tab, "Pickup", "E1")
  expect offer(tab, "Hook to the hired tank at D3")
    == "6 short of freeing the hired tank at D3, marked B hook −2"
  expect offer(tab, "Hook to the quad at D2")
    == "1 short of freeing the hired tank at D3, marked B hook"
  tab.click("Tractor")
  expect offer(tab, "Park at E1") == "3% soft"
}

test "two stragglers of one kind can be told apart, on the gauges, the map and the offers" {
  sunk: List<Move> = [send(:hired_tractor, "F3"), send(:hired_tractor, "D2"), :pull]
  tab = open_game(
    moves: give_up_without_dealer(2) + sunk + [send(:hired_tank, "D4"), :pull],
    seed: 8,
  )
  (first, second) = ("the hired tractor at F3, marked A", "the hired tractor at D2, marked B")
  expect tab.texts(css(".need")) == ["needs 4", "needs 4"]
  expect chances(tab) == ["0% chance to free {first}", "0% chance to free {second}"]
  expect tab.texts(css(".pin"))
    == ["Hired tractor at F3, marked A", "Hired tractor at D2, marked B"]
  tab.click("Pickup")
  expect offer(tab, "Park at G3") == "50% chance to free {first} soft"
  expect offer(tab, "Park at C2") == "50% chance to free {second} soft"
  tab.click("Park at G3")
  expect chances(tab) == ["50% chance to free {first}", "0% chance to free {second}"]
}

test "on a phone, the hooks of two neighbors can both be read" {
  tab = open_game(moves: sunk_bulldozer())
  tab.resize(390, 800)
  park(tab, "Quad", "E3")
  labels = tab.bounding_boxes(css(".offer > span"))
  expect labels.size == 2 and not labels[0].overlaps(labels[1])
}

// Finds the move that was picked from the most choices, as `width` counts them. Returns the moves
// before it, and then the move itself.
fn widest_choice(seed: u32, moves: [Move], width: fn(Season, Move) -> Int) -> (List<Move>, Move) {
  var played = Season(seed), widest = 0, found: Size = 0
  for at, move in moves {
    choices = width(played, move)
    if choices > widest { (widest, found) = (choices, at) }
    played.play(move)
  }

  (moves[..found].list(), moves[found])
}

// Some careless moves, and the machine to pick after them. The seeds above 6 give several chains.
fn careless_choice(seed: u32) -> (List<Move>, Kind) {
  if seed > 6 { return (careless_stragglers(seed), :hired_tractor) }
  (moves, next) = widest_choice(seed, careless_season(seed), (played, move) => {
    if move is :send(placement) { played.placements(placement.kind).size } else { 0 }
  })

  :send(placement) = next else panic("some machine is sent")
  (moves, placement.kind)
}

// Some restless moves, and the line to pick after them.
fn restless_choice(seed: u32) -> (List<Move>, Size) {
  (moves, next) = widest_choice(seed, restless_season(seed), (played, move) => {
    if move is :move_line(machine, _) { played.other_hooks(machine).size } else { 0 }
  })

  :move_line(machine, _) = next else panic("some line is moved")
  (moves, machine)
}

// What the plain model says of a placement or a moved line, and the pull that its line loses.
fn model(take played: Season, move: Move) -> (Prospect, Int) {
  (machine, towed) = match move {
    :send(placement) => (played.rescue.procession.vehicles.size, placement.towed)
    :move_line(moved, hook) => (moved, hook)
    else => panic("no other move has an offer")
  }

  played.play(move)
  vehicles = played.rescue.procession.vehicles
  (prospect(vehicles, towed), vehicles[machine].slack)
}

// The lowest is the best: a hook that doesn't stall, then the higher chance or the smaller lack,
// and then the line that loses less pull.
fn rank(truth: Prospect, slack: Int) -> (Bool, F64, Int) {
  stalls = truth.lack > 0
  (stalls, if stalls { F64(truth.lack) } else { -F64(truth.wins) / F64(truth.throws) }, slack)
}

// Names a vehicle by the letter that stands on its patch, which no other vehicle may have.
fn as_marked(tab: BrowserTab, vehicle: Vehicle) -> Text {
  patch = tab.bounding_box(css("[data-spot={vehicle.spot.label()}] .top"))
  letters = tab.texts(css(".pin .letter"))
  at = tab.bounding_boxes(css(".pin")).find_where(pin => is_inside(pin, patch))
    else return "unmarked"
  if letters.count(other => other == letters[at]) > 1 { return "ambiguous" }
  "the {words.name(vehicle.kind)} at {vehicle.spot.label()}, marked {letters[at]}"
}

fn is_inside(inner: BoundingBox, outer: BoundingBox) -> Bool {
  outer.x <= inner.x
    and outer.y <= inner.y
    and inner.x + inner.width <= outer.x + outer.width
    and inner.y + inner.height <= outer.y + outer.height
}

fn is_told(tab: BrowserTab, label: Str, played: Season, move: Move) -> Bool {
  (truth, slack) = model(played, move)
  vehicle = played.rescue.procession.vehicles[truth.at]
  said = offer(tab, label)
  if said.ends_with("−2") != (slack == 2) { return false }
  if truth.lack > 0 {
    return said.starts_with("{truth.lack} short of freeing {as_marked(tab, vehicle)} ")
  }

  (percent, some(rest)) = said.cut(' ') else return false
  is_fair(percent, truth.wins, truth.throws)
    and if played.rescue.procession.leads().size > 1 {
      rest.starts_with("chance to free {as_marked(tab, vehicle)} ")
    } else {
      rest.cut(' ').0 is "firm" | "soft" | "hook"
    }
}

test "with several chains, each gauge has the model's chance for a vehicle that's marked" {
  set_time_limit(5m)
  seed = u32(each(1..=6))
  moves = careless_stragglers(seed)
  next = Move.send(season.replay(seed, moves).season.placements(:hired_bulldozer)[0])
  procession = season.replay(seed, moves + [next]).season.rescue.procession
  tab = open_game(moves: moves + [next], seed: seed)
  tab.resize(390, 800)
  expect chances(tab).size == procession.leads().size
  for at, lead in procession.leads() {
    truth = prospect(procession.vehicles, lead)
    caption = chances(tab)[at]
    (percent, rest) = caption.cut(' ')
    expect is_fair(percent, truth.wins, truth.throws)
    expect rest == "chance to free {as_marked(tab, procession.vehicles[lead])}"
  }

  expect not tab.overflows_horizontally(css("html"))
}

test "in a careless season, each patch shows its best hook, and each hook what the model says" {
  set_time_limit(5m)
  seed = u32(each(1..=12))
  (moves, kind) = careless_choice(seed)
  played = season.replay(seed, moves).season
  tab = open_game(moves: moves, seed: seed)
  tab.click(words.title(kind))
  patches = ground.spots
    .map(spot => played.placements(kind).filter(placement => placement.spot == spot))
    .filter(hooks => not hooks.is_empty())
  expect tab.count(css(".offer")) == patches.size
  for hooks in patches {
    ranks =
      hooks.map(hook => model(played, :send(hook))).map(((truth, slack)) => rank(truth, slack))
    var is_best_told = false
    for at, hook in hooks {
      if ranks.all(other => ranks[at] <= other) {
        is_best_told =
          is_best_told or is_told(tab, "Park at {hook.spot.label()}", played, :send(hook))
      }
    }

    expect is_best_told
  }

  hooks = patches.max_by(patch => patch.size) else []
  expect hooks.size > 1
  tab.click("Park at {hooks[0].spot.label()}")
  for hook in hooks {
    towed = played.rescue.procession.vehicles[hook.towed]
    expect is_told(
      tab,
      "Hook to the {words.name(towed.kind)} at {towed.spot.label()}",
      played,
      :send(hook),
    )
  }
}

// No offer's label or vehicle's letter is cut off, or lies over another, and a letter can be read.
fn expect_room_for_labels(tab: BrowserTab) {
  bog = tab.bounding_box(css("#bog"))
  labels = tab.bounding_boxes(css(".offer > span, .pin"))
  for at, label in labels {
    expect is_inside(label, bog)
    expect not labels[..at].any(other => other.overlaps(label))
  }

  expect tab.bounding_boxes(css(".offer > span, .letter")).all(box => box.height >= 10.0)
}

test "on a phone, patches side by side have room for two digits and a letter" {
  tab = open_game(moves: give_up_without_dealer(2))
  tab.resize(390, 800)
  tab.click("Quad")
  expect offer(tab, "Park at F3") == "14 short of freeing the truck at E3, marked A soft"
  expect_room_for_labels(tab)
}

test "in a careless season, every offer and letter has room, on a phone and on a wide screen" {
  set_time_limit(5m)
  seed = u32(each(1..=12))
  (moves, kind) = careless_choice(seed)
  placements = season.replay(seed, moves).season.placements(kind)
  busiest = ground.spots.max_by(spot => placements.count(it => it.spot == spot))
    else panic("a bog has patches")
  tab = open_game(moves: moves, seed: seed)
  for width in [390, 1280] {
    tab.resize(width, 800)
    tab.click(words.title(kind))
    expect_room_for_labels(tab)
    tab.click("Park at {busiest.label()}")
    expect_room_for_labels(tab)
    tab.click("Cancel")
  }
}

test "in a restless season, each hook for a line has room, and says what the model does" {
  set_time_limit(5m)
  seed = u32(each(1..=6))
  (moves, machine) = restless_choice(seed)
  played = season.replay(seed, moves).season
  vehicles = played.rescue.procession.vehicles
  tab = open_game(moves: moves, seed: seed)
  for width in [390, 1280] {
    tab.resize(width, 800)
    expect tab.bounding_boxes(css(".line-picker")).all(box => min(box.width, box.height) >= 24.0)
    tab.click(css("#{ids.line_picker(machine)}"))
    expect tab.count(css(".offer")) == played.other_hooks(machine).size
    expect_room_for_labels(tab)
    for towed in played.other_hooks(machine) {
      label = "Hook to the {words.name(vehicles[towed].kind)} at {vehicles[towed].spot.label()}"
      expect is_told(tab, label, played, :move_line(machine, towed))
    }

    tab.click("Cancel")
  }
}
