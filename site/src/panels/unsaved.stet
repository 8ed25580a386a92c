// Says that something isn't saved.
import ../save
import ../sound

// This goes beside a profit. A phone scrolls the masthead's out of sight, so each profit has one.
pub view NotSaved() {
  if save.is_unsaved { <strong class="unsaved">" Not saved"</strong> }
}

// Stet's own message would stay until this tab's next save, even once it had caught up with
// another.
pub view SaveFailure() {
  var is_dismissed = false

  task tell_of_season {
    run while save.has_failed

    @is_dismissed = false
  }

  task tell_of_sound {
    run while sound.has_save_failed

    @is_dismissed = false
  }

  if (save.has_failed or sound.has_save_failed) and not @is_dismissed {
    <div class="failure">
      <p role="alert">"Your changes couldn't be saved on this device."</p>
      <button class="small" on.click={@is_dismissed = true}>"Dismiss"</button>
    </div>
  }
}
