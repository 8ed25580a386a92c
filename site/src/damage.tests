// What the page does and says when it can't use all of a save.
import random
import test_tabs { BrowserTab, css, open_blank_tab, open_tab, wait }
import ./playing {
  notices, open_game, open_save, park, profit, saved_best, saved_text, says_not_saved, start_over,
  still_held, unreadable, walk_away,
}
import ./rules/openings { big_pair, give_up_without_dealer, send, sunk_pair }
import ./rules/players { careless_season }
import ./rules/season { Move, Season }
import ./words { money }

with test_tabs

const one_skipped = "1 saved move was skipped, because the rules don't allow it. This season may not be as you left it."

test "a damaged save gives a new season" {
  tab = open_game(moves: big_pair())
  tab.store(:local, "season", "glop")
  tab.reload()
  park(tab, "Bulldozer", "C2")
  expect tab.count(css(".line")) == 1
}

test "a save that can't be read is reported until the first move" {
  tab = open_save("glop")
  expect tab.is_visible("Job 1 of 5 · pays £800") and profit(tab) == "£0"
  expect notices(tab) == [unreadable]
  park(tab, "Bulldozer", "D3")
  expect notices(tab).is_empty()
  tab.reload()
  expect tab.is_visible("Recall from D3") and notices(tab).is_empty()
}

test "a saved move that the rules refuse is reported until the first move" {
  tab = open_game(moves: [send(:bulldozer, "D3"), send(:digger, "D3"), :pull])
  expect tab.count(css(".sunk[data-kind=bulldozer]")) == 1 and profit(tab) == "−£80"
  expect notices(tab) == [one_skipped]
  park(tab, "Quad", "F3")
  tab.reload()
  expect notices(tab).is_empty() and tab.is_visible("Recall from F3")
  expect tab.count(css(".sunk[data-kind=bulldozer]")) == 1 and profit(tab) == "−£80"
}

test "a save can't get round the rules" {
  tab = open_game(moves: [
    send(:truck, "C3"),
    send(:quad, "B3"),
    send(:quad, "H3"),
    send(:quad, "D3", towed: 9),
    :recall(0),
    :pull,
    :move_on,
    send(:bulldozer, "D3"),
    send(:bulldozer, "C2"),
    send(:quad, "D3"),
    send(:quad, "E3", towed: 1),
    send(:digger, "C2"),
    send(:quad, "C4"),
  ])
  expect tab.count(css(".line")) == 2 and tab.is_visible("Pull! for £140")
  expect tab.texts(css(".need")) == ["needs 12"] and profit(tab) == "£0"
}

test "a first visit and a sound save get no notice" {
  expect notices(open_tab("/")).is_empty()
  tab = open_game(moves: [send(:bulldozer, "D3"), :pull])
  expect profit(tab) == "−£80" and notices(tab).is_empty()
}

test "a field that the page doesn't know isn't damage, and the best score is kept" {
  tab = open_save(`{"seed":1,"moves":[],"best":500,"color":"red"}`)
  expect notices(tab).is_empty()
  park(tab, "Quad", "D3")
  expect tab.stored(:local, "season") == saved_text(1, [send(:quad, "D3")], best: 500)
}

// One save for each notice. Both open on the first job, with nothing parked.
fn damaged(is_readable: Bool) -> (Text, Text) {
  if is_readable { (saved_text(1, [Move.pull]), one_skipped) } else { ("glop", unreadable) }
}

test "any text that isn't a save is reported, and is kept after a new season" {
  set_time_limit(3m)
  sound = saved_text(1, [send(:quad, "D3")], best: 500)
  text = each(
    "",
    "null",
    "[]",
    "\{}",
    sound[..sound.size - 1],
    sound.replace("quad", "hovercraft"),
    sound.replace("500", "true"),
    sound.replace(`"seed":1`, `"seed":-1`),
  )
  tab = open_save(text)
  expect notices(tab) == [unreadable]
  start_over(tab)
  tab.reload()
  expect notices(tab).is_empty() and tab.stored(:local, "season.unread") == text
}

test "whichever moves of a season go missing, those that are then refused are counted" {
  set_time_limit(5m)
  seed = u32(each(1..=6))
  var whim = random.new(seed), played = Season(seed), moves = List<Move>(), kept = List<Move>()
  for move in careless_season(seed)[..40] {
    if whim.chance(0.1) { continue }
    moves.push(move)
    if played.allows(move) { kept.push(move) }
    played.play(move)
  }

  tab = open_save(saved_text(seed, moves, best: 500))
  expect profit(tab) == money(played.profit())
  expect notices(tab)[0].starts_with("{moves.size - kept.size} saved move")

  // The next move saves the same season and best score, without the moves that were refused.
  next: Move = if played.stage == :working { :abandon_for_scrap } else { :visit_dealer }
  if next == :abandon_for_scrap { walk_away(tab) } else { tab.click("On to the dealer") }
  expect tab.stored(:local, "season") == saved_text(seed, kept + [next], best: 500)
  expect notices(tab).is_empty()
}

test "a notice outlasts everything but a dismissal, a move or a new season" {
  set_time_limit(3m)
  (text, notice) = damaged(each(false, true))
  tab = open_save(text)
  for label in ["Quad", "Cancel", "Abandon", "Keep trying", "New season", "Carry on"] {
    tab.click(label)
  }

  tab.press("p")
  wait(1m)
  expect notices(tab) == [notice]
  tab.reload()
  expect notices(tab) == [notice]
  tab.click("Dismiss")
  expect notices(tab).is_empty() and tab.stored(:local, "season") == text
  tab.reload()
  start_over(tab)
  expect notices(tab).is_empty()
  tab.reload()
  expect notices(tab).is_empty()
}

test "damage that's done while the page is open is reported, and isn't saved over unseen" {
  set_time_limit(5m)
  (text, notice) = damaged(each(false, true))
  is_heard = each(false, true)

  // The tab has nothing saved, a sound save, or other damage that it was told of.
  (before, has_season): (Text?, Bool) = match each(0..4) {
    0 => (none, false)
    1 => (saved_text(1, []), true)
    2 => ("gloop", false)
    else => (saved_text(2, [Move.move_on]), true)
  }

  tab = open_save(before)
  if not notices(tab).is_empty() { tab.click("Dismiss") }
  tab.store(:local, "season", text, is_heard: is_heard)
  if not is_heard { park(tab, "Quad", "D3") }
  expect notices(tab) == [if has_season and notice == unreadable { still_held } else { notice }]
  expect tab.stored(:local, "season") == text
  park(tab, "Quad", "D3")
  expect notices(tab).is_empty() and tab.is_visible("Recall from D3")
}

// This is on job 2 with −£95, and has a best of £4,000, when its save is damaged.
fn open_and_damage(text: Str) -> BrowserTab {
  left: List<Move> = [:abandon_for_scrap, :visit_dealer, :start_job]
  tab = open_save(saved_text(1, sunk_pair() + left, best: 4000))
  tab.store(:local, "season", text)
  tab
}

test "a tab whose save is damaged says that it still has its season, and its next move saves it" {
  text = each("glop", `{"seed":1,"moves":["fly"]}`)
  tab = open_and_damage(text)
  expect tab.is_visible("Job 2 of 5 · pays £1,200") and profit(tab) == "−£95"
  expect notices(tab) == [still_held]
  park(tab, "Winch", "C3")
  expect notices(tab).is_empty()
  tab.reload()
  expect tab.is_visible("Job 2 of 5 · pays £1,200") and profit(tab) == "−£95"
  expect tab.is_visible("Recall from C3") and notices(tab).is_empty()
  expect saved_best(tab) == 4000
  expect tab.stored(:local, "season.unread") == text
}

test "a tab that's reloaded on a damaged save before it moves has a new season, and says so" {
  tab = open_and_damage(each("glop", `{"seed":1,"moves":["fly"]}`))
  tab.reload()
  expect tab.is_visible("Job 1 of 5 · pays £800") and profit(tab) == "£0"
  expect notices(tab) == [unreadable]
}

test "a new season in a tab whose save is damaged ends the notice, and keeps the best score" {
  tab = open_and_damage("glop")
  start_over(tab)
  expect notices(tab).is_empty() and saved_best(tab) == 4000
}

test "a tab that holds its season over a damaged save gives way to a new tab's first move" {
  tab = open_save(saved_text(1, big_pair() + [:pull], best: 4000))
  tab.store(:local, "season", "glop")
  expect notices(tab) == [still_held] and profit(tab) == "£660"
  other = open_tab("/")
  expect notices(other) == [unreadable]
  park(other, "Quad", "D3")
  expect profit(tab) == "£0" and tab.is_visible("Recall from D3")
  expect notices(tab).is_empty() and not says_not_saved(tab)
  expect saved_best(tab) is none
  expect tab.stored(:local, "season.unread") == "glop"
}

test "two tabs are both told of damage, and a move in one mends the save for both" {
  (text, notice) = damaged(each(false, true))
  (tab, other) = (open_save(text), open_tab("/"))
  tab.click("Dismiss")
  expect notices(other) == [notice]
  park(tab, "Bulldozer", "D3")
  expect notices(other).is_empty()
  park(other, "Digger", "C2")
  expect notices(tab).is_empty() and tab.is_visible("Pull! for £140")
}

test "a move ends the notice even on a full device" {
  (text, notice) = damaged(each(false, true))
  tab = open_save(text)
  tab.set_storage_full(true)
  expect notices(tab) == [notice]
  park(tab, "Bulldozer", "D3")
  park(tab, "Digger", "C2")
  expect notices(tab).is_empty() and tab.is_visible("Pull! for £140")
  tab.set_storage_full(false)
  tab.hide()
  wait(1m)
  tab.show()
  tab.click("Recall from C2")
  tab.reload()
  expect notices(tab).is_empty() and tab.is_visible("Pull! for £80")
}

test "the ending reports skipped moves until another season starts" {
  tab = open_game(moves: give_up_without_dealer(6))
  expect tab.is_visible("Just About Afloat")
  expect notices(tab) == [
    "2 saved moves were skipped, because the rules don't allow them. This season may not be as you left it.",
  ]
  tab.click("Play another season")
  expect notices(tab).is_empty()
}

test "on a short phone, scrolling to the bog leaves the notice in sight and every patch clear" {
  tab = open_blank_tab()
  tab.resize(390, 420)
  (text, is_open_first) = each(("glop", false), ("glop", true), (damaged(true).0, false))
  tab.store(:local, "season", if is_open_first { saved_text(1, []) } else { text })
  tab.visit("/")
  if is_open_first { tab.store(:local, "season", text) }
  tab.press("1")
  wait(1s)
  notice = tab.bounding_box(css(".notice"))
  expect notice.y >= 0.0 and not tab.overflows_horizontally(css("html"))
  expect not tab.bounding_boxes(css(".offer")).any(offer => offer.overlaps(notice))
}
