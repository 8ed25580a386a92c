// The patches of ground.
import ../rules/ground { Ground, Spot, Terrain }
import ./layout

const outline = "M0-49L53-25V25L0 49L-53 25V-25z"

pub view Land(terrain: Terrain) {
  for spot in ground.spots key spot.label() {
    <Patch spot={spot} surface={terrain.at(spot)}/>
  }
}

view Patch(spot: Spot, surface: Ground) {
  live center = layout.center(spot)

  // This varies the details, so that neighbors don't look stamped out.
  live variety = (Int(spot.column) * 7 + Int(spot.row) * 11) % 5

  <g
    class="patch {surface.name}"
    data-spot={spot.label()}
    transform="translate({@center.x} {@center.y})"
  >
    if surface != :water {
      <path class="bank" d={outline}/>
      <path class="top" d={outline}/>
    }
    <g transform="translate(0 {@variety * 2 - 4}) scale({1 - @variety % 2 * 2} 1)">
      match surface {
        :firm => <Turf/>
        :soft => <Mud has_tuft={@variety < 2}/>
        :churned => <Ruts/>
        :trees => <Trees/>
        :water => if @variety == 0 { <Lilies/> } else if @variety < 3 { <Reeds/> }
      }
    </g>
  </g>
}

view Turf() {
  <path
    class="grass"
    d="M-34-6l-3-8m7 8l1-10m4 10l4-7M18 26l-3-8m7 8l1-10m4 10l4-7M4-24l-2-7m6 7l2-8"
  />
  <path d="M22-6l4-9l11-2l7 10zM-24 24l3-7l9-1l4 8z" fill="#d5d6c0"/>
}

view Mud(has_tuft: Bool) {
  <ellipse class="puddle" cx="-16" cy="14" rx="22" ry="8"/>
  <ellipse class="puddle" cx="20" cy="-14" rx="15" ry="5"/>
  <path class="glint" d="M-27 13q6-3 13-3M15-15h7"/>
  if has_tuft { <path class="grass" d="M26 22l-4-9m8 9v-12m4 12l5-9"/> }
}

view Ruts() {
  <path class="rut" d="M-42-8q40-12 84 0M-42 16q40-12 84 0"/>
  <path class="grass" d="M-6-30l-2-7m6 7l2-8M0 40l-2-7m6 7l2-8"/>
}

view Trees() {
  <path d="M-18 8v-34M22 20v-28" stroke="#4b3421" stroke-width="7" stroke-linecap="round"/>
  <path d="M-40-18a17 17 0 0 1 0-30a22 22 0 0 1 43 0a17 17 0 0 1 0 30z" fill="#2f5e3b"/>
  <path d="M6 0a13 13 0 0 1 0-24a17 17 0 0 1 33 0a13 13 0 0 1 0 24z" fill="#3f7845"/>
}

view Reeds() {
  <path class="grass" d="M2 16q-2-18-8-30M10 18v-42M18 16q1-14 8-24"/>
  <path d="M-5-12l-4-8M10-22v-10" stroke="#5b3a20" stroke-width="6" stroke-linecap="round"/>
}

view Lilies() {
  <path d="M-14 4l15-4a17 8 0 1 0 1 7zM22 18l10-3a12 6 0 1 0 1 5z" fill="#5f9c58"/>
  <path d="M-20 3l-6-9l5 2l2-6l3 6l5-2l-4 9z" fill="#ffd9e4"/>
}
