import widgets/dialog
import widgets/tooltips
import ./game
import ./job { JobScreen }
import ./panels/masthead { Masthead }

view Page() {
  <div class="page dark">
    <Masthead shown={game.current}/>
    <JobScreen key={game.current.job_number()} shown={game.current}/>
    <dialog.ConfirmDialog/>
    <tooltips.Tooltips/>
  </div>
}
