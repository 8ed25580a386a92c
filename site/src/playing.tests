// Steps that the page tests share.
import json
import test_tabs { BrowserTab, css, open_blank_tab, role, wait }
import ./rules/machines { Kind }
import ./rules/season { Move }

// A save, as the browser keeps it.
pub fn saved_text(seed: Int, moves: [Move], best: Int? = none) -> Text {
  ending = if best is some(pounds) { ",\"best\":{pounds}" } else { "" }
  "\{\"seed\":{seed},\"moves\":{json.encode(moves.list())}{ending}}"
}

// The best score in the save. It's none only if there's a save that has no best score.
pub fn saved_best(tab: BrowserTab) -> Int? {
  text = tab.stored(:local, "season") else panic("nothing is saved")
  if not text.contains("best") { return none }
  pounds = text.cut_text(`"best":`).1?.strip_suffix("}")?.to_int()
    else panic("a save ends with its best score")
  pounds
}

pub fn open_save(text: Str?) -> BrowserTab {
  tab = open_blank_tab()
  tab.store(:local, "season", text)
  tab.visit("/")
  tab
}

// Opens the page on a saved game.
pub fn open_game(moves: [Move] = [], seed: Int = 1) -> BrowserTab {
  open_save(saved_text(seed, moves))
}

pub fn park(tab: BrowserTab, machine: Str, spot: Str) {
  tab.click(machine)
  tab.click("Park at {spot}")
}

pub fn pick_line(tab: BrowserTab, machine: Str) { tab.click("Move the line of the {machine}") }

pub fn offers_move(tab: BrowserTab, machine: Str) -> Bool {
  tab.count(css("[aria-label='Move the line of the {machine}']")) == 1
}

pub fn offers(tab: BrowserTab) -> List<Text> { tab.texts(css(".offer")) }

pub fn tows(tab: BrowserTab, machine: Str, towed: Str) -> Bool {
  tab.count(css("[aria-label='{machine}, towing the {towed}']")) == 1
}

pub fn prompt(tab: BrowserTab) -> Text { tab.texts(css(".prompt p")).join("") }

pub fn pull(tab: BrowserTab) {
  tab.click(css(".controls .lever"))
  wait(20s)
}

pub fn walk_away(tab: BrowserTab) {
  tab.click("Abandon")
  tab.click("Walk away")
}

pub fn start_over(tab: BrowserTab) {
  tab.click("New season")
  tab.click("Start over")
}

// Leaves a job that has ended, and buys nothing on the way to the next.
pub fn go_to_next_job(tab: BrowserTab) {
  tab.click("On to the dealer")
  tab.click(css(".till .lever"))
}

// Walks away from this many more jobs, and stays on the last one's receipt.
pub fn walk_away_from_next(tab: BrowserTab, count: Int) {
  for _ in 0..count {
    go_to_next_job(tab)
    walk_away(tab)
  }
}

// The labels of the buttons that the dealer has for a machine.
pub fn deals(tab: BrowserTab, kind: Kind) -> List<Text> {
  buttons = ".bay[data-kind={kind.name}] button"
  List.filled_by(tab.count(css(buttons)), at => tab.name_of(css("{buttons}:nth-of-type({at + 1})")))
}

pub fn chances(tab: BrowserTab) -> List<Text> { tab.texts(css(".gauge figcaption")) }

pub fn profit(tab: BrowserTab) -> Text { tab.texts(css(".profit b")).join("") }

pub const unreadable = "Your saved season and best score couldn't be read, so this is a new season."

pub const still_held = "The save couldn't be read, but this tab still has your season and best score. Your next move will save them, so don't reload before then."

pub fn notices(tab: BrowserTab) -> List<Text> { tab.texts(css(".notice [role=alert]")) }

pub fn says_not_saved(tab: BrowserTab) -> Bool {
  tab.texts(css(".profit [role=status]")).has("Not saved")
}

pub fn says_save_failed(tab: BrowserTab) -> Bool {
  tab.count(role(:alert), showing: "Your changes couldn't be saved on this device") > 0
}
