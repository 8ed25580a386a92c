// Each die has the outline of the real one, and the color of the machine that rolls it.

table outline(sides: u8) -> Literal {
  4    => "M0-21L22 16H-22z"
  6    => "M-16-16H16V16H-16z"
  8    => "M0-22L21 0L0 22L-21 0z"
  10   => "M0-22L21-2V8L0 20L-21 8V-2z"
  12   => "M0-21L21-6L13 19H-13L-21-6z"
  14   => "M0-22L17-14L21 5L10 20H-10L-21 5L-17-14z"
  else => "M0-22L19-11V11L0 22L-19 11V-11z"
}

// A die that hasn't been rolled shows its name, such as "d8".
pub view Die(sides: u8, roll: u8? = none) {
  <svg class="die sides-{sides}" viewBox="-25 -25 50 50" aria-hidden="true">
    <path d={outline(sides)}/>
    if roll is some(face) {
      <text class="face" y="9">"{face}"</text>
    } else {
      <text y={if sides == 4 { 10 } else { 6 }}>
        "d{sides}"
      </text>
    }
  </svg>
}
