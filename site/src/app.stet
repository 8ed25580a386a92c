import widgets/dialog
import widgets/tooltips
import ./ending { Ending }
import ./game
import ./job { JobScreen }
import ./keys
import ./panels/help { Handbook }
import ./panels/masthead { Masthead }
import ./panels/notice { Notice }
import ./panels/unsaved { SaveFailure }
import ./save
import ./sound
import ./visit { Visit }

// No button or key abandons a job until the player has said yes to a question, and none does it
// without the scrap.
claim before game.play(move) {
  if move == :abandon_for_scrap { dialog.confirm returned true }
}

claim before game.play(move) { move != :abandon }

// The save is only changed by a move or a new season, and nothing goes round the check on other
// tabs.
claim never uses save.write except [game.play, game.start_over]
claim never uses Storage.set except [save.write, sound.toggle]

view Page() {
  <div class="page dark" on.keydown={keys.press(event)}>
    <Masthead shown={game.shown}/>
    if save.damage is some(damage) { <Notice damage={damage}/> }
    match game.shown.stage {
      :finished => <Ending finished={game.shown}/>
      :at_dealer => <Visit key={game.shown.job_number()} shown={game.shown}/>
      else => <JobScreen key={game.shown.job_number()} shown={game.shown}/>
    }
    <SaveFailure/>
    <Handbook/>
    <dialog.ConfirmDialog/>
    <tooltips.Tooltips/>
  </div>
}
