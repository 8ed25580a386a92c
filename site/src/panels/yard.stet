// The machines that can be sent.
import ../art/badges { Badge }
import ../art/dice { Die }
import ../art/sprites { Portrait }
import ../parking
import ../rules/machines { Kind }
import ../rules/season { Season }
import ../words { money }

pub view Yard(shown: Season) {
  <div class="depot">
    <section class="owned" aria-label="Your yard">
      <h2>"Your yard"</h2>
      <div>
        for kind in machines.fleet { <Card kind={kind} shown={shown}/> }
      </div>
    </section>
    <section class="hired" aria-label="For hire">
      <h2>"For hire " <small>"dearer with every pull"</small></h2>
      <div>
        for kind in machines.for_hire { <Card kind={kind} shown={shown}/> }
      </div>
    </section>
  </div>
}

view Card(kind: Kind, shown: Season) {
  live whereabouts = shown.whereabouts(kind)
  live machine = shown.yard.machine(kind)
  live price = kind.price(shown.account.pulls)

  <button
    class="plain machine {@whereabouts.name}"
    data-kind={kind.name}
    data-tip={words.particulars(@machine, @price)}
    aria-label={words.title(kind)}
    aria-pressed={parking.picked == kind}
    disabled={not parking.can_pick(kind)}
    on.click={parking.pick(kind, by_keyboard: event.click_count == 0)}
  >
    <span class="picture"><Portrait kind={kind}/></span>
    <span class="its-die"><Die sides={@machine.sides()}/></span>
    if @machine.fitting is some(fitting) {
      <span class="its-badge"><Badge fitting={fitting}/></span>
      <span class="its-fitting">{words.fitting_title(fitting).lower_ascii()}</span>
    }
    <b>{words.name(kind).replace("hired ", "")}</b>
    <small>
      if @whereabouts == :available { "{money(@price)} a pull" } else { {@whereabouts.name} }
    </small>
    <small>"sinks {@machine.weight()}"</small>
  </button>
}
