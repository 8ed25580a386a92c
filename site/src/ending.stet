// The screen for the end of a season.
import fields
import extra/data_table
import ./art/badges { Badge }
import ./art/sprites { Portrait }
import ./game
import ./rules/jobs
import ./rules/machines
import ./rules/season { Season }
import ./words { money }

table verdict(profit: Int) -> (Str, Str) {
  6000..  => ("Lord of the Mire", "Bogs tell their children stories about you.")
  4000..  => ("Master of Recovery", "You knew when to send another, and when not to.")
  2000..  => ("A Safe Pair of Wellies", "Muddy, solvent, and asked back next year.")
  0..     => ("Just About Afloat", "Your accountant has seen worse, though not often.")
  -4000.. => ("In Up to the Axles", "One more bulldozer would surely have done it.")
  else    => ("Patron of Archaeology", "One day, someone will dig up your entire business.")
}

data Entry {
  job: Text,
  pulls: Int,
  fee: Int,
  purchases: Int,
  spent: Int,
  lost: Int,
  scrap: Int,
  profit: Int,
}

Entry is fields.Fields

fn entries(finished: Season) -> List<Entry> {
  accounts = finished.accounts()
  List.filled_by(accounts.size, at => Entry {
    job: jobs.all[at].title,
    pulls: accounts[at].pulls,
    fee: accounts[at].fee,
    purchases: -accounts[at].purchases(),
    spent: -accounts[at].spent,
    lost: -accounts[at].written_off(),
    scrap: accounts[at].scrap,
    profit: accounts[at].profit(),
  })
}

pub view Ending(finished: Season) {
  (rank, remark) = verdict(finished.profit())
  verb = if finished.profit() < 0 { "lost" } else { "made" }

  <main class="ending">
    <hgroup>
      <p class="eyebrow">"Five jobs later, you've {verb} {money(finished.profit().abs())}"</p>
      <h2 tabindex="-1" autofocus>{rank}</h2>
      <p>{remark}</p>
    </hgroup>
    <Survivors finished={finished}/>
    <Books finished={finished}/>
    if game.earlier_best is some(best) {
      <p class="best">
        if finished.profit() > best {
          "That beats your best of {money(best)}!"
        } else {
          "Your best is {money(best)}."
        }
      </p>
    }
    <button class="plain lever" on.click={game.start_over()}>"Play another season"</button>
  </main>
}

view Survivors(finished: Season) {
  <ul class="survivors" aria-label="Your yard">
    for kind in machines.fleet {
      is_lost = finished.whereabouts(kind) == :lost
      <li class.lost={is_lost}>
        <div><span><Portrait kind={kind}/></span></div>
        if finished.yard.fitting(kind) is some(fitting) {
          <i role="img" aria-label={words.fitting_title(fitting)}><Badge fitting={fitting}/></i>
        }
        "{words.title(kind)} "
        <small>
          if is_lost { "lost" } else { "home" }
        </small>
      </li>
    }
  </ul>
}

view Books(finished: Season) {
  live columns = [
    data_table.column("job", "Job"),
    data_table.column("pulls", "Pulls", numeric: true),
    data_table.column("fee", "Fee", numeric: true),
    data_table.column("purchases", "Purchases", numeric: true),
    data_table.column("spent", "Diesel and hire", numeric: true),
    data_table.column("lost", "Machines lost", numeric: true),
    data_table.column("scrap", "Scrap", numeric: true),
    data_table.column("profit", "Profit", numeric: true),
  ]
  live books = data_table.table(entries(finished), entry => entry.job, @columns)

  <data_table.Table table={@books} label="The season's books" class="books">
    view cell(entry, field) {
      match field {
        "fee" => "{money(entry.fee)}"
        "purchases" => "{money(entry.purchases)}"
        "spent" => "{money(entry.spent)}"
        "lost" => "{money(entry.lost)}"
        "scrap" => "{money(entry.scrap)}"
        "profit" => <b class.loss={entry.profit < 0}>{money(entry.profit)}</b>
        else => "{@books.cell_text(entry, field)}"
      }
    }
  </data_table.Table>
}
