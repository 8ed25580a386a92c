// Shows a pull a turn at a time. The pull has already been made and saved, so a reload can't undo
// it.
import ./rules/pull { Effort }
import ./rules/season { Report, Season }
import ./sound

const revving_time = 700ms
const turn_time = 750ms

pub data Showing { before: Season, report: Report, turns_shown: List<Size> = [] }

pub var showing: Showing? = none
pub live is_pulling = @showing is not none

// A vehicle's part in the pull that's being shown, once its turn has come.
pub fn revealed(at: Size) -> Effort? {
  shown = try @showing
  if shown.turns_shown.has(at) { shown.report.efforts[at] } else { none }
}

pub action show(before: Season, report: Report) {
  restart if running

  @showing = Showing { before, report }
  sound.rev()
  await sleep(revving_time)
  for turn, at in report.before.outermost_first() {
    if edit @showing is some(shown) { shown.turns_shown.push(at) }
    match (report.efforts[at].is_free, report.before.vehicles[at].is_lead()) {
      (true, true) => sound.fanfare()
      (true, false) => sound.pop(turn)
      (false, _) => sound.glop()
    }

    await sleep(turn_time)
  }

  @showing = none
}

pub fn end() {
  show.stop()
  @showing = none
}
