// The machines that can be sent.
import ../art/dice { Die }
import ../art/sprites { Portrait }
import ../game
import ../parking
import ../rules/machines { Kind }
import ../rules/season { Season }
import ../words { money }

pub view Yard(shown: Season) {
  <div class="depot">
    <section class="owned" aria-label="Your yard">
      <h2>"Your yard"</h2>
      <div>
        for kind in machines.fleet { <Card kind={kind} shown={shown}/> }
      </div>
    </section>
    <section class="hired" aria-label="For hire">
      <h2>"For hire " <small>"dearer with every pull"</small></h2>
      <div>
        for kind in machines.for_hire { <Card kind={kind} shown={shown}/> }
      </div>
    </section>
  </div>
}

fn particulars(kind: Kind, price: Int) -> Text {
  knack = if kind == :winch { " Reaches {kind.reach} patches, and loses no pull." } else { "" }
  "Rolls 1 to {kind.sides}, for {money(price)} a pull.{knack} Sinks {kind.weight} deep, and then "
    + "takes {kind.eyes.with_noun("line", "lines")}. Costs {money(kind.value)} to abandon."
}

view Card(kind: Kind, shown: Season) {
  live whereabouts = shown.whereabouts(kind)
  live price = kind.price(shown.account.pulls)

  <button
    class="plain machine {@whereabouts.name}"
    data-kind={kind.name}
    data-tip={particulars(kind, @price)}
    aria-label={words.title(kind)}
    aria-pressed={parking.picked == kind}
    disabled={game.is_pulling or shown.placements(kind).is_empty()}
    on.click={parking.pick(kind)}
  >
    <span class="picture"><Portrait kind={kind}/></span>
    <span class="its-die"><Die sides={kind.sides}/></span>
    <b>{words.name(kind).replace("hired ", "")}</b>
    <small>
      if @whereabouts == :available { "{money(@price)} a pull" } else { {@whereabouts.name} }
    </small>
    <small>"sinks {kind.weight}"</small>
  </button>
}
