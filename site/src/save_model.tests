// A tab beside a plain model of it, while the device fills up, other tabs save, and the save is
// damaged or cleared, in any order.
import random
import test_tabs { BrowserTab, css, open_blank_tab }
import ./playing {
  notices, profit, saved_text, says_not_saved, says_save_failed, still_held, unreadable, walk_away,
}
import ./rules/openings { big_pair, give_up_without_dealer }
import ./rules/season { Move, Season }
import ./words { money }

with test_tabs

// The page draws a new season's seed, so the model only learns it once it has been saved.
data Game { seed: Int? = none, moves: List<Move> = [], best: Int? = none }

type Save = missing | sound(Game) | unreadable(Text)

// The message about a full device is given once, until the tab has nothing unsaved.
type Failure = not_failed | told | dismissed

data Model {
  save: Save = :missing,
  seen: Save = :missing,  // The save as the tab last knew it.
  game: Game? = none,     // The tab has none until it has read a save or made a move.
  is_unsaved: Bool = false,
  is_full: Bool = false,
  notice: Text? = none,
  failure: Failure = :not_failed,
}

// These tabs only walk away from jobs, so a seed that isn't known makes no difference.
fn Model.season(self) -> Season {
  game = @game else Game {}
  season.replay(u32(game.seed else 0), game.moves).season
}

// Returns false if the tab has nothing to catch up with.
fn Model.catch_up(edit self) -> ignorable Bool {
  if @save == @seen { return false }
  (@seen, @notice) = (@save, none)
  match @save {
    :sound(theirs) => (@game, @is_unsaved, @failure) = (some(theirs), false, :not_failed)
    :unreadable(_) if @game is none => @notice = unreadable
    :unreadable(_) => (@is_unsaved, @notice) = (true, some(still_held))
    :missing if @is_unsaved => return false
    :missing => @game = none
  }

  true
}

fn Model.reload(edit self) {
  self = Model { save: @save, is_full: @is_full }
  @catch_up()
}

// Takes the next step through the season, and gives the game that it would make.
fn press_on(tab: BrowserTab, model: Model) -> Game {
  (game, played) = (model.game else Game {}, model.season())
  move: Move = match played.stage {
    :working => :abandon_for_scrap
    :at_dealer => :start_job
    :cleared | :abandoned => if played.is_last_job() { :move_on } else { :visit_dealer }
    :finished => {
      tab.click("Play another season")
      return Game { best: max(played.profit(), game.best else played.profit()) }
    }
  }

  if move == :abandon_for_scrap { walk_away(tab) } else { tab.click(css(".lever")) }
  Game { ..game, moves: game.moves + [move] }
}

fn Model.play(edit self, tab: BrowserTab) {
  var next = press_on(tab, self)
  if @catch_up() { return }
  if not @is_full {
    if @save is :unreadable(text) { expect is_kept(tab, text) }
    if next.seed is none { next.seed = saved_seed(tab) }
    (@save, @seen) = (:sound(next), :sound(next))
    @failure = :not_failed
  } else if @failure == :not_failed {
    @failure = :told
  }

  (@game, @is_unsaved, @notice) = (some(next), @is_full, none)
}

// A second unreadable text is kept under "season.unread.2", and so on.
fn is_kept(tab: BrowserTab, text: Str) -> Bool {
  tab.stored_keys(:local)
    .any(key => key.starts_with("season.unread") and tab.stored(:local, key) == text)
}

fn saved_seed(tab: BrowserTab) -> Int? {
  text = try tab.stored(:local, "season")
  (try text.cut(',').0.cut(':').1).to_int()
}

fn Save.text(self) -> Text? {
  match self {
    :missing => none
    :sound(game) => saved_text(game.seed else -1, game.moves, best: game.best)
    :unreadable(text) => text
  }
}

fn Model.save_elsewhere(edit self, tab: BrowserTab, save: Save, is_heard: Bool) {
  if save == @save { return }
  @save = save
  tab.store(:local, "season", save.text(), is_heard: is_heard)
  if is_heard { @catch_up() }
}

// This has £660 from its first job, and a best score that tells it from any other.
fn other_game(jobs_left: Int, best: Int) -> Game {
  Game {
    seed: 1,
    moves: big_pair() + [:pull, :move_on] + give_up_without_dealer(4 - jobs_left),
    best,
  }
}

fn expect_as_modeled(tab: BrowserTab, model: Model) {
  played = model.season()
  screen = match played.stage {
    :working => ".controls"
    :at_dealer => ".till"
    :cleared | :abandoned => ".receipt"
    :finished => ".ending"
  }

  expect tab.stored(:local, "season") == model.save.text()
  expect tab.is_visible(css(screen)) and profit(tab) == money(played.profit())
  expect tab.count(css(".pip:not(.waiting)")) == played.job_number() - Int(screen == ".till")
  expect notices(tab).first() == model.notice
  expect says_not_saved(tab) == model.is_unsaved
  expect says_save_failed(tab) == (model.failure == :told)
}

test "whatever has failed before, a tab plays and saves as the model does" {
  set_time_limit(5m)
  var whim = random.new(u32(each(1..=10))), model = Model {}
  tab = open_blank_tab()
  tab.store(:local, "muted", "true")
  tab.visit("/")
  for step in 0..40 {
    is_heard = whim.chance(0.5)
    match whim.below(16) {
      0..=2 => {
        model.is_full = not model.is_full
        tab.set_storage_full(model.is_full)
      }
      3..=4 =>
        model.save_elsewhere(tab, :sound(other_game(whim.below(5), 600 + 5 * step)), is_heard)
      5..=6 => model.save_elsewhere(tab, :unreadable("glop {step}"), is_heard)
      7 => model.save_elsewhere(tab, :missing, is_heard)
      8 => {
        tab.reload()
        model.reload()
      }
      9 if model.notice is not none => {
        tab.click(css(".notice button"))
        model.notice = none
      }
      9..=10 if model.failure == :told => {
        tab.click(css(":not(.notice) > button", text: "Dismiss"))
        model.failure = :dismissed
      }
      else => model.play(tab)
    }

    expect_as_modeled(tab, model)
  }
}
