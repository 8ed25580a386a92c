// The sky, the hills and the water. Their colors come from the weather's class on the scene.
import ../rules/jobs { Weather }
import ./layout { height, width }

pub view Backdrop() {
  <linearGradient id="sky" x2="0" y2="1">
    <stop offset="0" class="sky-high"/>
    <stop offset="1" class="sky-low"/>
  </linearGradient>
  <linearGradient id="water" x2="0" y2="1">
    <stop offset="0" class="water-far"/>
    <stop offset="1" class="water-near"/>
  </linearGradient>
  <rect width={width} height="120" fill="url(#sky)"/>
  <circle class="sun" cx="810" cy="56" r="48" opacity="0.25"/>
  <circle class="sun" cx="810" cy="56" r="30"/>
  <g class="clouds">
    <path d="M120 44a14 14 0 0 1 20-14a20 20 0 0 1 38-2a15 15 0 0 1 24 16z"/>
    <path d="M560 34a11 11 0 0 1 16-11a16 16 0 0 1 30-1a12 12 0 0 1 19 12z"/>
    <path d="M910 48a12 12 0 0 1 18-12a18 18 0 0 1 34-2a13 13 0 0 1 21 14z"/>
  </g>
  <path class="far-hills" d="M0 84Q110 42 250 76T520 70T800 82T1060 60V120H0z"/>
  <g class="near-hills">
    <path d="M0 104Q150 78 320 96T660 98T1060 90V120H0z"/>
    <path d="M392 108l6-48l6-6l6 6l6 48z"/>
    <g transform="translate(404 62)">
      <path class="sails" d="M0 0l-2-30h8zM0 0l30-2v8zM0 0l2 30h-8zM0 0l-30 2v-8z"/>
    </g>
  </g>
  <rect y="118" width={width} height={height - 118} fill="url(#water)"/>
  for n in 0..36 {
    <path class="ripple" d="M{n * 389 % width} {135 + n * 13}q7-5 14 0t14 0"/>
  }
}

// The weather that's drawn in front of everything else.
pub view Veil(weather: Weather) {
  match weather {
    :rain => {
      <g class="raindrops">
        // The pattern repeats at each half of the height, so the animation can loop unseen.
        for n in 0..120 {
          <path d="M{n % 40 * 173 % width} {n % 40 * 97 % 305 + (n / 40 - 1) * 305}l-3 20"/>
        }
      </g>
    }
    :mist => {
      <g class="fog">
        for n in 0..5 {
          <ellipse cx={150 + n * 430 % 900} cy={110 + n * 115} rx="330" ry="34"/>
        }
      </g>
    }
    else => {}
  }
}
