// Says what was lost from the save.
import ../save { Damage }

pub view Notice(damage: Damage) {
  <div class="notice alert warning">
    <p role="alert">{explain(damage)}</p>
    <button class="small" on.click={save.dismiss_damage()}>"Dismiss"</button>
  </div>
}

fn explain(damage: Damage) -> Text {
  warning = "This season may not be as you left it."
  match damage {
    :unreadable => "Your saved season and best score couldn't be read, so this is a new season."
    :unreadable_but_held =>
      "The save couldn't be read, but this tab still has your season and best "
        + "score. Your next move will save them, so don't reload before then."
    :skipped_moves(1) => "1 saved move was skipped, because the rules don't allow it. {warning}"
    :skipped_moves(count) => "{count.with_commas()} saved moves were skipped, because the rules don't allow them. {warning}"
  }
}
