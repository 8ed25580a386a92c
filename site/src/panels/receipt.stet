// The books for a job that has just ended.
import ../game
import ../rules/season { Season }
import ../words { money }

pub view Receipt(shown: Season) {
  account = shown.account

  <section class="panel receipt" aria-label="The books for this job">
    <dl>
      <dt>"Fee"</dt><dd>{money(account.fee)}</dd>
      <dt>"Diesel and hire"</dt><dd>{money(-account.spent)}</dd>
      <dt>"Machines lost"</dt><dd>{money(-account.written_off())}</dd>
      <dt>"Scrap"</dt><dd>{money(account.scrap)}</dd>
      <dt class="total">"Profit"</dt>
      <dd class="total" class.loss={account.profit() < 0}>{money(account.profit())}</dd>
    </dl>
    <button class="plain lever" autofocus on.click={game.play(:move_on)}>
      if shown.is_last_job() { "Close the books" } else { "Next job" }
    </button>
  </section>
}
