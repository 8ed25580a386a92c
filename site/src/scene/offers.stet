// The buttons for parking the machine that's been picked. Each shows the chance that it would give.
import ../parking
import ../rules/ground
import ../rules/rescue { Placement, Rescue }
import ../words
import ./layout

pub view Offers(rescue: Rescue) {
  if parking.spot is not none {
    for at, placement in parking.placements key placement.towed {
      <HookOffer rescue={rescue} placement={placement} is_first={at == 0}/>
    }
  } else {
    for spot in ground.spots key spot.label() {
      here = parking.placements.filter(placement => placement.spot == spot)
      best = here.max_by(placement => merit(rescue, placement)) else continue
      <GroundOffer rescue={rescue} placement={best}/>
    }
  }
}

// Where several vehicles are in reach, a patch shows the best of them.
fn merit(rescue: Rescue, placement: Placement) -> (F64, Int, Int) {
  odds = rescue.odds_with(placement)
  (odds.chance(), -odds.shortfall(), -Int(rescue.slack(placement)))
}

view GroundOffer(rescue: Rescue, placement: Placement) {
  <Offer
    rescue={rescue}
    placement={placement}
    spot={placement.spot}
    caption={if rescue.terrain.at(placement.spot) == :firm { "firm" } else { "soft" }}
    aria-label="Park at {placement.spot.label()}"
    on.click={parking.park_at(placement.spot)}
  />
}

view HookOffer(rescue: Rescue, placement: Placement, is_first: Bool) {
  towed = rescue.procession.vehicles[placement.towed]

  <Offer
    rescue={rescue}
    placement={placement}
    spot={towed.spot}
    caption="hook"
    aria-label="Hook to the {words.name(towed.kind)} at {towed.spot.label()}"
    autofocus={is_first}
    on.click={parking.send(placement)}
  />
}

view Offer(rescue: Rescue, placement: Placement, spot: ground.Spot, caption: Str, ...button) {
  odds = rescue.odds_with(placement)
  slack = rescue.slack(placement)

  <button
    class="plain offer"
    style.left="{layout.left(spot)}%"
    style.top="{layout.top(spot)}%"
    aria-describedby="offer-{spot.column}-{spot.row}"
    on.pointerenter={parking.preview(placement)}
    on.focus={parking.preview(placement)}
    on.pointerleave={parking.preview(none)}
    on.blur={parking.preview(none)}
    ...
  >
    <span id="offer-{spot.column}-{spot.row}">
      // A field of "0%" wouldn't help with choosing a place for the first of several machines.
      if odds.shortfall() > 0 {
        <b class="short">"{odds.shortfall()} short"</b>
      } else {
        <b>{odds.percent()}</b>
      }
      <small>
        " {caption}" if slack > 0 { " −{slack}" }
      </small>
    </span>
  </button>
}
