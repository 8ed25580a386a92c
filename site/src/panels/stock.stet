// Your machines as the dealer sees them, each with what can be bought for it or taken back.
import ../art/dice { Die }
import ../art/sprites { Portrait }
import ../game
import ../rules/dealer { Purchase }
import ../rules/machines { Kind }
import ../rules/season { Season }
import ../words { money }

pub view Stock(shown: Season) {
  <ul class="stock" aria-label="Your yard">
    for kind in machines.fleet { <Bay kind={kind} shown={shown}/> }
  </ul>
}

view Bay(kind: Kind, shown: Season) {
  live is_lost = shown.yard.has_lost(kind)

  // A button goes when it's pressed, and leaves the focus here, where a held key does nothing.
  <li class="bay" class.lost={@is_lost} data-kind={kind.name} tabindex="-1">
    <header>
      <span class="picture"><Portrait kind={kind}/></span>
      <div>
        <h3>{words.title(kind)}</h3>
        <p class="figures">
          if @is_lost {
            "lost"
          } else {
            "sinks {kind.weight}, takes {kind.eyes.with_noun("line", "lines")}"
          }
        </p>
      </div>
      <span class="its-die"><Die sides={kind.sides}/></span>
    </header>
    <Deal purchase={:replacement(kind)} shown={shown}/>
  </li>
}

view Deal(purchase: Purchase, shown: Season) {
  (title, name) = match purchase {
    :replacement(kind) => ("Replacement", "a {words.name(kind)}")
  }

  if shown.refund(purchase) is some(refund) {
    <button
      class="plain deal bought"
      aria-label="Take back {name}, for {money(refund)}"
      on.click={game.play(:take_back(purchase))}
    >
      <span>"Take back" <small>{title.lower_ascii()}</small></span>
      <b>"+{money(refund)}"</b>
    </button>
  } else if shown.allows(:buy(purchase)) {
    <button
      class="plain deal"
      aria-label="Buy {name}, for {money(purchase.price())}"
      on.click={game.play(:buy(purchase))}
    >
      <span>{title}</span>
      <b>{money(purchase.price())}</b>
    </button>
  }
}
