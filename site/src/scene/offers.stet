// The buttons for parking the machine that's been picked, or for moving its line. Each shows the
// chance that it would give, or where its line would stall.
import ../ids
import ../letters { Letter }
import ../parking
import ../rules/ground
import ../rules/rescue { Outlook, Placement, Rescue }
import ../words
import ./on_patch { OnPatch }

pub view Offers(rescue: Rescue) {
  if parking.is_choosing_hook {
    for at, outlook in parking.offers key outlook.placement.towed {
      <HookOffer rescue={rescue} outlook={outlook} is_first={at == 0}/>
    }
  } else {
    for outlook in parking.offers key outlook.placement.spot.label() {
      <GroundOffer rescue={rescue} outlook={outlook}/>
    }
  }
}

view GroundOffer(rescue: Rescue, outlook: Outlook) {
  Placement { kind, spot, .. } = outlook.placement

  <Offer
    rescue={rescue}
    outlook={outlook}
    spot={spot}
    caption={if rescue.terrain.at(spot) == :firm { "firm" } else { "soft" }}
    aria-label="Park at {spot.label()}"
    on.click={parking.pick_ground(kind, spot)}
  />
}

view HookOffer(rescue: Rescue, outlook: Outlook, is_first: Bool) {
  towed = rescue.procession.vehicles[outlook.placement.towed]

  <Offer
    rescue={rescue}
    outlook={outlook}
    spot={towed.spot}
    caption="hook"
    id={ids.hook(outlook.placement.towed)}
    class="hook"
    aria-label="Hook to the {words.name(towed.kind)} at {towed.spot.label()}"
    autofocus={is_first}
    on.click={parking.pick_hook(outlook.placement)}
  />
}

view Offer(rescue: Rescue, outlook: Outlook, spot: ground.Spot, caption: Str, ...button) {
  name = words.name(rescue.procession.vehicles[outlook.about].kind)

  <OnPatch spot={spot}>
    <button
      class="plain offer"
      aria-describedby="offer-{spot.column}-{spot.row}"
      on.pointerenter={parking.preview(outlook.placement)}
      on.focus={parking.preview(outlook.placement)}
      on.pointerleave={parking.preview(none)}
      on.blur={parking.preview(none)}
      ...
    >
      <span id="offer-{spot.column}-{spot.row}">
        // A field of "0%" wouldn't help with choosing a place for the first of several machines.
        if outlook.stalls() {
          <b class="short">"{outlook.odds.shortfall()} short"</b>
          <span class="sr-only">" of freeing the {name}"</span>
          <Letter procession={rescue.procession} at={outlook.about}/>
        } else {
          <b>{outlook.odds.percent()}</b>
          if rescue.procession.has_several_chains() {
            <span class="sr-only">" chance to free the {name}"</span>
            <Letter procession={rescue.procession} at={outlook.about}/>
          }
        }
        <small>
          " {caption}" if outlook.slack > 0 { " −{outlook.slack}" }
        </small>
      </span>
    </button>
  </OnPatch>
}
