// The books for a job that has just ended.
import ../game
import ../rules/season { Move, Season }
import ../words { money }
import ./unsaved { NotSaved }

pub view Receipt(shown: Season) {
  account = shown.account
  next: Move = if shown.is_last_job() { :move_on } else { :visit_dealer }

  <section class="panel receipt" aria-label="The books for this job">
    <dl>
      <dt>"Fee"</dt><dd>{money(account.fee)}</dd>
      <dt>"Purchases"</dt><dd>{money(-account.purchases())}</dd>
      <dt>"Diesel and hire"</dt><dd>{money(-account.spent)}</dd>
      <dt>"Machines lost"</dt><dd>{money(-account.written_off())}</dd>
      <dt>"Scrap"</dt><dd>{money(account.scrap)}</dd>
      <dt class="total">"Profit" <NotSaved/></dt>
      <dd class="total" class.loss={account.profit() < 0}>{money(account.profit())}</dd>
    </dl>
    <button class="plain lever" autofocus on.click={game.play(next)}>
      if next == :move_on { "Close the books" } else { "On to the dealer" }
    </button>
  </section>
}
