// The latest pull, told a turn at a time.
import ../art/dice { Die }
import ../art/sprites { Portrait }
import ../commentary
import ../playback
import ../rules/season { Report }

pub view Story(report: Report) {
  live turns = playback.showing?.turns_shown else report.before.outermost_first()

  <section class="panel telling" aria-label="The latest pull" tabindex="0" follow={@turns.size}>
    <h2 class="eyebrow">"The latest pull, from the outside in"</h2>
    <div role="log">
      <ol>
        for at in @turns {
          vehicle = report.before.vehicles[at]
          effort = report.efforts[at]
          <li
            class.stalled={not effort.is_free}
            class.triumph={effort.is_free and vehicle.is_lead()}
          >
            <span>
              if effort.roll > 0 {
                <Die sides={vehicle.machine().sides()} roll={effort.roll}/>
              } else {
                <Portrait kind={vehicle.kind}/>
              }
            </span>
            <p>{commentary.for_turn(vehicle, effort)}</p>
          </li>
        }
      </ol>
      if not playback.is_pulling { <p class="aftermath">{commentary.aftermath(report)}</p> }
    </div>
  </section>
}
