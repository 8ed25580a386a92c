import widgets/dialog
import widgets/tooltips
import ./ending { Ending }
import ./game
import ./job { JobScreen }
import ./keys
import ./panels/help { Handbook }
import ./panels/masthead { Masthead }

view Page() {
  <div class="page dark" on.keydown={keys.press(event)}>
    <Masthead shown={game.shown}/>
    if game.shown.stage == :finished {
      <Ending finished={game.shown}/>
    } else {
      <JobScreen key={game.shown.job_number()} shown={game.shown}/>
    }
    <Handbook/>
    <dialog.ConfirmDialog/>
    <tooltips.Tooltips/>
  </div>
}
