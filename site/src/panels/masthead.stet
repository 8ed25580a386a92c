// The title, the five jobs and the running profit.
import icons { Icon }
import widgets/dialog
import ../art/sprites { Portrait }
import ../game
import ../rules/jobs
import ../rules/season { Season }
import ../sound
import ../words { money }
import ./help
import ./unsaved { NotSaved }

table Progress | label: Str {
  waiting      | "still to come"
  current      | "under way"
  paid         | "paid"
  unpaid       | "abandoned"
}

fn progress(shown: Season, index: Int) -> Progress {
  accounts = shown.accounts()
  account = accounts.get(index) else return :waiting
  if index + 1 == shown.job_number() and shown.stage == :at_dealer { return :waiting }
  if index + 1 == shown.job_number() and shown.stage == :working { return :current }
  if account.fee > 0 { :paid } else { :unpaid }
}

pub view Masthead(shown: Season) {
  <header class="masthead">
    <h1><span class="logo"><Portrait kind={:bulldozer}/></span>"Send Another Bulldozer"</h1>
    <ol aria-label="Jobs">
      for index in 0..jobs.all.size {
        state = progress(shown, index)
        <li class="pip {state.name}" aria-label="Job {index + 1}: {state.label}">
          match state {
            :paid => "✓"
            :unpaid => "✗"
            else => "{index + 1}"
          }
        </li>
      }
    </ol>
    <p class="profit">
      "Profit "
      <b class.loss={shown.profit() < 0}>{money(shown.profit())}</b>
      <span role="status"><NotSaved/></span>
    </p>
    <div class="tools">
      switch = if sound.is_muted { "Turn sound on" } else { "Turn sound off" }
      <button class="ghost icon" aria-label={switch} data-tip={switch} on.click={sound.toggle()}>
        <Icon name={if sound.is_muted { icons.volume_x } else { icons.volume_2 }}/>
      </button>
      <button class="ghost icon" aria-label="Rules" data-tip="Rules" on.click={help.open()}>
        <Icon name={icons.book_open}/>
      </button>
      <button
        class="ghost icon"
        aria-label="New season"
        data-tip="New season"
        on.click={ask_to_start_over()}
      >
        <Icon name={icons.rotate_ccw}/>
      </button>
    </div>
  </header>
}

action ask_to_start_over() {
  skip if running

  asked_at = game.position
  is_sure = await dialog.confirm(
    "Start a new season?",
    detail: "You'll be back at the first job, with a full yard.",
    accept: "Start over",
    decline: "Carry on",
  )

  // Another tab may have played on while the question was open.
  if is_sure and game.position == asked_at { game.start_over() }
}
