// The vehicles, seen from the side. Each faces right, is about 100 wide, and stands on the origin.
import ../rules/machines { Kind }

// A vehicle as a picture by itself.
pub view Portrait(kind: Kind) {
  <svg class="portrait" viewBox="-56 -72 112 76" aria-hidden="true"><Sprite kind={kind}/></svg>
}

pub view Sprite(kind: Kind) {
  <g class="sprite {kind.name}">
    match kind {
      :truck => <Truck/>
      :quad => <Quad/>
      :pickup => <Pickup/>
      :winch => <Winch/>
      :tractor | :hired_tractor => <Tractor/>
      :digger => <Digger/>
      :bulldozer | :hired_bulldozer => <Bulldozer/>
      :hired_tank => <Tank/>
    }
  </g>
}

view Wheel(x: Int, radius: Int) {
  <g transform="translate({x} {-radius})">
    <g class="wheel">
      <circle class="tire" r={radius - 1}/>
      <circle class="tread" r={radius} pathLength="20"/>
      <circle class="hub" r={radius / 2}/>
    </g>
  </g>
}

view Tracks(from: Int, rollers: Int) {
  <rect class="tire" x={from} y="-19" width={rollers * 14 + 6} height="18" rx="9"/>
  <rect class="links" x={from} y="-19" width={rollers * 14 + 6} height="18" rx="9"/>
  for n in 0..rollers {
    <circle class="steel" cx={from + 10 + n * 14} cy="-10" r="5"/>
  }
}

view Truck() {
  <path class="tire" d="M-50-20h98v9h-98z"/>
  <rect class="hub" x="-52" y="-68" width="70" height="49" rx="3"/>
  <path class="paint" d="M-52-56h70v9h-70z"/>
  <path class="paint" d="M20-15v-43h19l11 19l3 2v22z"/>
  <path class="glass" d="M26-52h10l8 14h-18z"/>
  <path class="lamp" d="M48-31h6v7h-6z"/>
  <Wheel x={-36} radius={10}/>
  <Wheel x={-14} radius={10}/>
  <Wheel x={35} radius={10}/>
}

view Quad() {
  <path class="paint" d="M-26-30v-34l-17 7l17 7"/>
  <path class="tire" d="M-20-32v-7h22v7zM19-33l-5-14h-8v-3h10z"/>
  <path class="paint" d="M-34-20l4-13h30l8-6l22 7l6 12l-24 2l-4 8h-16l-5-8z"/>
  <Wheel x={-21} radius={10}/>
  <Wheel x={22} radius={10}/>
}

view Pickup() {
  <path class="paint" d="M-46-12v-21h34v-18h28l12 18l17 3l2 18z"/>
  <path class="glass" d="M-6-46h19l8 13h-27z"/>
  <path class="hub" d="M-46-26h91v5h-91z" stroke="none"/>
  <path class="lamp" d="M42-28h5v6h-5z"/>
  <Wheel x={-27} radius={11}/>
  <Wheel x={28} radius={11}/>
}

view Winch() {
  <path class="steel" d="M-4-30l-38-33l-5 5l30 28z"/>
  <path d="M-45-59v17q-6 5 0 7" fill="none"/>
  <circle class="lamp" cx="-6" cy="-37" r="9"/>
  <path class="lamp" d="M16-53v-6h8v6z"/>
  <path class="paint" d="M-44-12v-18h52v-23h24l9 18l7 3v20z"/>
  <path class="glass" d="M14-48h15l6 13h-21z"/>
  <Wheel x={-26} radius={11}/>
  <Wheel x={29} radius={11}/>
}

view Tractor() {
  <path class="steel" d="M22-38v-19h5v19z"/>
  <path class="glass" d="M-32-34l3-27h28l5 27z"/>
  <path class="paint" d="M-34-66h38v6h-38zM-34-16v-23h72l6 6v17z"/>
  <path d="M28-33v10m5-10v10m5-10v10"/>
  <Wheel x={-21} radius={20}/>
  <Wheel x={30} radius={11}/>
}

view Digger() {
  <path class="paint" d="M4-32l18-36h8l22 26l-6 4l-19-20l-13 30z"/>
  <path class="steel" d="M46-42q14 4 6 20l-18-3q10-4 12-17z"/>
  <path class="paint" d="M-48-21v-19h24v-19h24l10 22v16z"/>
  <path class="glass" d="M-18-54h14l8 18h-22z"/>
  <path d="M-42-34h12m-12 6h12"/>
  <Tracks from={-46} rollers={4}/>
}

view Bulldozer() {
  <path class="steel" d="M10-42v-18h5v18z"/>
  <path class="paint" d="M-44-19v-22l4-22h32l4 21h30l4 5v18zM-44-68h40v6h-40z"/>
  <path class="glass" d="M-35-57h22l3 16h-28z"/>
  <path d="M10-36v10m6-10v10m6-10v10"/>
  <Tracks from={-48} rollers={5}/>
  <path class="paint" d="M2-17l38-4v7l-38 3z"/>
  <path class="steel" d="M37-41h11q-9 22 6 40h-17z"/>
}

view Tank() {
  <path class="paint" d="M16-50l36-7l1 6l-36 8zM-16-55v-5h16v5z"/>
  <path class="paint" d="M-28-35l5-20h36l9 20z"/>
  <path class="paint" d="M-50-17l6-19h80l14 19z"/>
  <path d="M-26-44l-8-26"/>
  <circle class="hub" cx="-4" cy="-45" r="5"/>
  <Tracks from={-45} rollers={6}/>
}
