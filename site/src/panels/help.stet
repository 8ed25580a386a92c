// The rules, in short and in full.
import widgets/dialog
import widgets/shortcuts
import ../art/badges { Badge }
import ../art/sprites { Portrait }
import ../game
import ../keys
import ../rules/machines { Fitting, long_line_slack }
import ../words

var is_open = false

pub fn open() { @is_open = true }

pub view Primer() {
  <section class="panel primer">
    <h2 class="eyebrow">"How it goes"</h2>
    <ol>
      <li><b>"Park rescuers"</b>" near the truck. Each one rolls its own die."</li>
      <li><b>"Pull."</b>" Their rolls have to add up to what the truck needs."</li>
      <li><b>"Fail, and they sink too,"</b>" unless they're on firm, green ground."</li>
      <li>
        <b>"Send another."</b>
        " A machine that's freed adds its own roll, so one lucky pull can free the lot."
      </li>
    </ol>
    <button class="link" on.click={open()}>"Read all the rules"</button>
  </section>
}

pub view Handbook() {
  if @is_open {
    <dialog.Dialog class="handbook" aria-label="The rules" on.close={@is_open = false}>
      <header>
        <h2>"The Recovery Handbook"</h2>
        <button on.click={@is_open = false}>"Close"</button>
      </header>
      <Rules/>
      <h3 class="eyebrow">"Machines"</h3>
      <ul>
        for kind in machines.fleet + machines.for_hire {
          <li>
            <span><Portrait kind={kind}/></span>
            <p>
              <b>"{words.title(kind)}. "</b>
              {words.particulars(game.shown.yard.machine(kind), kind.rate)}
            </p>
          </li>
        }
      </ul>
      <h3 class="eyebrow">"Keys"</h3>
      <shortcuts.Sheet commands={keys.commands}/>
    </dialog.Dialog>
  }
}

view Rules() {
  <h3 class="eyebrow">"Parking"</h3>
  <p>
    "A rescuer hooks to one stuck vehicle that has room for a line, which is shown as a yellow "
    "link. It can park next to it, or two patches away on a long line that loses {long_line_slack} "
    "pull, unless it's the winch or has a cable drum. You can recall it until it sinks, and you only "
    "pay when you pull."
  </p>
  <p>
    "A tow line has a ring on the vehicle that's towed. At the other end, on the machine that tows "
    "it, an arrow points the way that it pulls."
  </p>
  <h3 class="eyebrow">"Moving a line"</h3>
  <p>
    "Between pulls, you can move a sunk machine's line to another stuck vehicle that's within its "
    "reach and has room, or hook up a straggler that has no line. Pick the machine on the map, or Tab "
    "to it and press Enter, and then pick a hook. Each shows its chance, or how far short it is. A "
    "machine's label is outlined when its line has somewhere to go."
  </p>
  <p>
    "It's free, it isn't a pull, and you can do it as often as you like. The machine stays where it "
    "is, and whatever is hooked to it stays hooked. The new line loses pull if it's long. Lines never "
    "form a loop, so a machine can't tow anything that's hooked behind it. The truck tows nothing, "
    "and a line can't be left loose."
  </p>
  <h3 class="eyebrow">"Chances, and “short”"</h3>
  <p>
    "Each patch shows the chance that its best hook would give of freeing the vehicle at the inner "
    "end of the chain. But a line stalls if a vehicle on the way in would stay stuck, even with "
    "perfect rolls and the help of every other line. Then “1 short” is what the first such vehicle "
    "would lack, and the letter beside it is on that vehicle too. When there are several chains, "
    "each chance also has the letter of the vehicle that it would free."
  </p>
  <h3 class="eyebrow">"Pulling"</h3>
  <p>
    "The outermost machines roll first. A stuck machine that gets the pull it needs comes free, adds "
    "its own roll to whatever pull was left over, and hauls on the next in line. One that stays "
    "stuck passes nothing on. No machine rolls twice."
  </p>
  <h3 class="eyebrow">"Sinking"</h3>
  <p>
    "A machine only gets out if its whole line comes free, right to the inner end. Otherwise it has "
    "failed, and it sinks, even if it had just been freed. Firm ground saves it once, and turns "
    "soft. Whatever didn't budge goes 1 deeper, or 2 in the rain."
  </p>
  <h3 class="eyebrow">"Knowing when to stop"</h3>
  <p>
    "You're paid when the truck is out, and can then go back for stragglers. If you abandon a job, "
    "you pay for each machine that's in the mud, and your own are gone until you replace them. Hire rates go "
    "up by half the starting price with each pull of a job. Your credit, unfortunately, is unlimited."
  </p>
  <h3 class="eyebrow">"The dealer"</h3>
  <p>
    "The dealer buys each machine that you abandon as scrap, even a hired one. It fetches its value, "
    "less a tenth of that for each 1 that it needs, and never less than £0. The truck and parked "
    "machines fetch nothing."
  </p>
  <p>
    "You visit the dealer between jobs, see the next one, and needn't buy anything. A machine of your "
    "own that you've lost costs half its value to replace, and can be lost again at its full value. "
    "Until you leave, you can take back any purchase for its full price."
  </p>
  <p>
    "Each machine that you own can take one fitting, for two fifths of its value. It changes no rate "
    "or value, can't be swapped, and is lost with its machine. Taking back a replacement takes back "
    "its fitting too."
  </p>
  for fitting in Fitting.all {
    <p><Badge fitting={fitting}/><b>" {words.fitting_title(fitting)}. "</b>{effect(fitting)}</p>
  }
}

table effect(fitting: Fitting) -> Str {
  :big_engine  => "Its die has two more sides."
  :wide_tracks => "It sinks half as deep, rounded up, and then settles as usual. Not for the quad."
  :cable_drum  => "Its long line loses no pull, and reaches no further. Not for the winch."
  :towing_eye  => "Once it's stuck, it has room for one more line."
}
