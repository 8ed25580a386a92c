// The chance of freeing a vehicle, and a chart of how much pull may reach it.
import ../letters { Letter }
import ../rules/odds { Odds }
import ../rules/procession { Procession }
import ../words

const chart_width = 300.0
const tallest_bar = 44.0
const lowest_bar = 2.5  // Its outline and the axis would hide one that was much lower.
const baseline = 62.0

pub view Gauge(procession: Procession, lead: Size, odds: Odds) {
  <figure class="gauge" class.good={odds.chance() >= 0.6} class.poor={odds.chance() < 0.3}>
    <figcaption>
      <b>{odds.percent()}</b>
      " chance to free the {words.name(procession.vehicles[lead].kind)}"
      if procession.has_several_chains() { <Letter procession={procession} at={lead}/> }
    </figcaption>
    <Chart odds={odds}/>
  </figure>
}

view Chart(odds: Odds) {
  // There's always room on each side of the mark for its label.
  slots = max(odds.ways.size, odds.depth + odds.depth / 4 + 2)
  step = chart_width / F64(slots)
  mark = step * F64(odds.depth)
  most = odds.ways.max() else 1.0

  <svg
    viewBox="0 0 {chart_width} 78"
    role="img"
    aria-label="It needs {odds.depth}, and up to {odds.ways.size - 1} can reach it."
  >
    if odds.ways.size > 1 {
      for pull, ways in odds.ways key pull {
        if ways == 0.0 { continue }
        height = max(lowest_bar, tallest_bar * ways / most)
        <rect
          class.enough={pull >= odds.depth}
          x={step * F64(pull)}
          y={baseline - height}
          width={step}
          height={height}
        />
      }
    }
    <path class="axis" d="M0 {baseline}H{chart_width}"/>
    <path class="mark" d="M{mark} 14V{baseline}"/>
    <text class="target" x={max(mark, 26.0)} y="10">"needs {odds.depth}"</text>
    <text y="76">"0"</text>
    <text x={chart_width / 2.0} y="76" text-anchor="middle">
      if odds.ways.size > 1 { "pull that may reach it" } else { "no pull can reach it yet" }
    </text>
    <text x={chart_width} y="76" text-anchor="end">"{slots - 1}"</text>
  </svg>
}
