// Your machines as the dealer sees them, each with what can be bought for it or taken back.
import ../art/badges { Badge }
import ../art/dice { Die }
import ../art/sprites { Portrait }
import ../game
import ../rules/dealer { Purchase }
import ../rules/machines { Fitting, Kind, Machine }
import ../rules/season { Season }
import ../words { money }

pub view Stock(shown: Season) {
  <ul class="stock" aria-label="Your yard">
    for kind in machines.fleet { <Bay kind={kind} shown={shown}/> }
  </ul>
}

view Bay(kind: Kind, shown: Season) {
  live machine = shown.yard.machine(kind)
  live is_lost = shown.yard.has_lost(kind)

  // A button goes when it's pressed, and leaves the focus here, where a held key does nothing.
  <li class="bay" class.lost={@is_lost} data-kind={kind.name} tabindex="-1">
    <header>
      <span class="picture"><Portrait kind={kind}/></span>
      <div>
        <h3>{words.title(kind)}</h3>
        <p class="figures">
          if @is_lost {
            "lost"
          } else {
            "sinks {@machine.weight()}, takes {words.lines(@machine.eyes())}"
          }
        </p>
      </div>
      <span class="its-die">
        <span class="sr-only">"Rolls 1 to {@machine.sides()}"</span><Die sides={@machine.sides()}/>
      </span>
    </header>
    if @machine.fitting is some(fitting) {
      <p class="fitted"><Badge fitting={fitting}/>"Has {words.a_fitting(fitting)}"</p>
    }
    <Deal purchase={:replacement(kind)} shown={shown}/>
    for fitting in Fitting.all { <Deal purchase={:fitting(kind, fitting)} shown={shown}/> }
  </li>
}

// A purchase has a button while it can be made, and another while it can be taken back.
view Deal(purchase: Purchase, shown: Season) {
  id = match purchase {
    :replacement(kind) => "deal-{kind.name}"
    :fitting(kind, fitting) => "deal-{kind.name}-{fitting.name}"
  }

  if shown.refund(purchase) is some(refund) {
    rider = if shown.yard.fitted_to(purchase) is none { "" } else { " and its fitting" }
    <button
      class="plain deal bought"
      aria-label="Take back {name(purchase)}{rider}, for {money(refund)}"
      on.click={game.play(:take_back(purchase))}
    >
      <span>"Take back" <small>"{title(purchase).lower_ascii()}{rider}"</small></span>
      <b>"+{money(refund)}"</b>
    </button>
  } else if shown.allows(:buy(purchase)) {
    <button
      class="plain deal"
      aria-label="Buy {name(purchase)}, for {money(purchase.price())}"
      aria-describedby="about-{id}"
      on.click={game.play(:buy(purchase))}
    >
      if purchase is :fitting(_, fitting) { <Badge fitting={fitting}/> }
      <span>{title(purchase)} <small id="about-{id}">{benefit(purchase)}</small></span>
      <b>{money(purchase.price())}</b>
    </button>
  }
}

fn title(purchase: Purchase) -> Str {
  if purchase is :fitting(_, fitting) { words.fitting_title(fitting) } else { "Replacement" }
}

fn name(purchase: Purchase) -> Text {
  match purchase {
    :replacement(kind) => "a {words.name(kind)}"
    :fitting(kind, fitting) => "{words.a_fitting(fitting)} for the {words.name(kind)}"
  }
}

fn benefit(purchase: Purchase) -> Text {
  :fitting(kind, fitting) = purchase else return "with no fitting"
  fitted = Machine { kind, fitting }
  match fitting {
    :big_engine => "rolls a d{fitted.sides()}"
    :wide_tracks => "sinks {fitted.weight()}"
    :cable_drum => "loses no pull"
    :towing_eye => "takes {words.lines(fitted.eyes())}"
  }
}
