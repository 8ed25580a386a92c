#!/usr/bin/env python3
"""A press on any pixel of a vehicle or its labels goes to that vehicle, in crowded bogs of any width."""
import collections, random, sys

sys.dont_write_bytecode = True
from support.chromium import open_tab, send

OWNED = ["quad", "pickup", "winch", "tractor", "digger", "bulldozer"]
HIRED = ["hired_tractor", "hired_bulldozer", "hired_tank"]

# Gives what's seen, what a press on it should do, what it did, and where. Pixels that show the same
# thing and send their press to the same element are only pressed once.
SWEEP = """(async () => {
  const all = selector => [...document.querySelectorAll(selector)]
  const spots = selector => all(selector).map(it => it.ariaLabel.slice(-2))
  const drawn = () => new Promise(done => setTimeout(done))
  const bog = document.querySelector("#bog")
  const at = ([x, y]) => {
    const box = bog.getBoundingClientRect()
    return document.elementFromPoint(Math.round(box.x) + x, Math.round(box.y) + y)
  }

  const owner = part => {
    const figure = part.closest(".figure")
    if (!figure) return (part.closest("[data-at]")?.dataset.at ?? part.closest(".tag")?.ariaLabel
      ?? part.closest(".pin").textContent).match(/[A-H][1-5]/)[0]
    const { e: x, f: y } = figure.transform.baseVal[0].matrix
    return "ABCDEFGH"[Math.floor((x - 80) / 120)] + (Math.round((y - 202) / 84) + 1)
  }

  // With these styles, only what's painted takes the pointer, so the browser says what's seen.
  const painted = new CSSStyleSheet()
  painted.replaceSync(`
    #bog *, #bog ::after { pointer-events: none !important }
    #bog :is(.figure:not(.gone, .preview *) *, .its-die path, .need, .recall, .gear, .letter, .offer, .offer *) {
      pointer-events: auto !important
    }`)
  document.adoptedStyleSheets = [painted]
  const lines = spots(".line-picker")
  const hook = spot => document.querySelector(`[aria-label^=Hook][aria-label$=${spot}]`)?.ariaLabel
  const seen = [], step = Math.ceil(bog.clientWidth / 400)
  const corner = bog.getBoundingClientRect()
  const boxes = all("#bog :is(.figure, .tag, .fitted, .pin)").map(it => it.getBoundingClientRect())
  const is_near = (x, y) => boxes.some(it => it.left - 1 < x && x < it.right + 1 && it.top - 1 < y && y < it.bottom + 1)
  for (let y = 0; y < bog.clientHeight; y += step) for (let x = 0; x < bog.clientWidth; x += step) {
    if (!is_near(corner.x + x, corner.y + y)) continue
    const part = at([x, y])
    if (part == bog || !bog.contains(part)) continue
    const offer = part.closest(".offer")?.ariaLabel
    if (offer) { seen.push({ point: [x, y], what: "offer", right: offer }); continue }
    const spot = owner(part), kind = part.closest(".figure, .its-die, .need, .recall, .fitted, .pin").classList
    const right = kind.contains("recall") ? `recall ${spot}`
      : kind.contains("pin") && hook(spot) ? hook(spot)
      : lines.includes(spot) ? `line of ${spot}` : "nothing"
    seen.push({ point: [x, y], what: `${kind} at ${spot}`, right })
  }

  document.adoptedStyleSheets = []
  const presses = []
  for (const pixel of seen) {
    const target = at(pixel.point)
    if (!presses.some(it => it.target == target && it.what == pixel.what && it.right == pixel.right)) presses.push({ ...pixel, target })
  }

  const [save, parked] = [localStorage.season, spots(".recall")]
  const picked = () => spots(".line-picker[aria-pressed=true]")[0]
  const [line, choice] = [picked(), document.querySelector("main [aria-pressed=true]")?.ariaLabel]
  const click = async target => { target.dispatchEvent(new MouseEvent("click", { bubbles: true })); await drawn() }
  for (const press of presses) {
    const target = at(press.point), offer = (target.closest("label")?.control ?? target).closest(".offer")
    if (offer) { press.did = offer.ariaLabel; continue }
    await click(target)
    const recalled = parked.find(spot => !spots(".recall").includes(spot))
    press.did = recalled ? `recall ${recalled}` : picked() != line ? `line of ${picked() ?? line}` : "nothing"

    // Everything is put back for the next press.
    if (press.did == "nothing") continue
    if (recalled) {
      localStorage.season = save
      dispatchEvent(new StorageEvent("storage", { key: "season", newValue: save, storageArea: localStorage }))
      await drawn()
    }

    const again = choice ? all("main button").find(it => it.ariaLabel == choice) : all("main [aria-pressed=true]")[0]
    if (again) await click(again)
  }

  return presses.map(({ what, right, did, point }) => [what, right, did, point])
})()"""


def crowded_bog(seed):
    """The page skips the moves that the rules refuse, which is most of these."""
    whim = random.Random(seed)
    moves = ["abandon", "move_on"] * whim.choice([1, 2, 3]) + ["abandon", "visit_dealer"]
    moves += [{"buy": {"fitting": [kind, "towing_eye"]}} for kind in OWNED] + ["start_job"]
    for pulls in range(7):
        moves.append("pull")
        for _ in range(150):
            spot = whim.choice("ABCDEFGH") + whim.choice("12345")
            moves.append(send(whim.choice(OWNED + HIRED), spot, whim.randrange(2 * pulls + 1)))
    return moves


under_a_label = [send("pickup", "D3"), send("quad", "C4"), "pull", send("bulldozer", "C2", 1)]
tried, wrong = collections.Counter(), []


def sweep(tab, where):
    for what, right, did, point in tab.run(SWEEP):
        tried[right.split()[0]] += 1
        if did != right:
            wrong.append(f"{where}: {what}, {point}: {did}, and not {right}")


with open_tab() as tab:
    # Between them, these have 18 vehicles at once, several chains, and badges over letters.
    for seed, moves, other_width in [
        (1, under_a_label, 360),
        (1, crowded_bog(1), 390),
        (3, crowded_bog(3), 700),
        (15, crowded_bog(15), 1280),
    ]:
        tab.open(moves, seed)
        for width in [other_width, 320]:
            tab.call("Emulation.setDeviceMetricsOverride", width=width, height=1400, deviceScaleFactor=1, mobile=False)
            sweep(tab, f"seed {seed}, {width} wide")
        for choice in [".line-picker", "[aria-label='Hired tank']"]:
            tab.click(choice)
            sweep(tab, f"seed {seed}, after {choice}")

print(f"{len(wrong)} presses went astray, of {dict(tried)}.", *wrong[:20], sep="\n")
assert not wrong and tried.keys() == {"recall", "line", "Hook", "Park", "nothing"}
