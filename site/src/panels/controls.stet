// The odds, the stakes, and the choice between pulling and walking away.
import widgets/dialog
import ../game
import ../rules/odds
import ../rules/season { Season }
import ../words { money }
import ./gauge { Gauge }

pub view Controls(shown: Season) {
  live procession = shown.rescue.procession
  live forecast = odds.forecast(@procession)

  <section
    class="panel controls"
    class.one-chain={not @procession.has_several_chains()}
    aria-label="The next pull"
  >
    for lead in @procession.leads() {
      <Gauge procession={@procession} lead={lead} odds={@forecast[lead]}/>
    }
    <button
      id="pull"
      class="plain lever"
      disabled={not game.allows(:pull)}
      on.click={game.play(:pull)}
    >
      "Pull! " if shown.allows(:pull) { <small>"for {money(shown.bill())}"</small> }
    </button>
    <div class="stakes">
      <div>
        <p>"Machines in the mud: " <b>{money(sunk_value(shown))}</b></p>
        <p>"Dealer's offer for scrap: " <b>{money(shown.scrap())}</b></p>
      </div>
      <button
        class="small"
        disabled={not game.allows(:abandon_for_scrap)}
        on.click={ask_to_abandon()}
      >
        "Abandon"
      </button>
    </div>
  </section>
}

fn sunk_value(shown: Season) -> Int { shown.sunk().sum(kind => kind.value) }

fn cost_of_leaving(shown: Season) -> Text {
  outcome = if shown.rescue.is_truck_out() { "keep" } else { "lose" }
  fee = "You {outcome} the {money(shown.rescue.job.fee)} fee."
  if shown.sunk().is_empty() { return fee }
  (loss, scrap) = (sunk_value(shown), shown.scrap())
  "{fee} Leaving {words.roll_call(shown.sunk())} costs you {money(loss)}. The dealer pays "
    + "{money(scrap)} for scrap, so the net cost is {money(loss - scrap)}."
}

action ask_to_abandon() {
  skip if running

  asked_at = game.position
  is_sure = await dialog.confirm(
    "Abandon the whole procession?",
    detail: cost_of_leaving(game.current),
    accept: "Walk away",
    decline: "Keep trying",
    is_destructive: true,
  )

  // Another tab may have changed the stakes while the question was open.
  if is_sure and game.position == asked_at { game.play(:abandon_for_scrap) }
}
