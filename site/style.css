@import "stet/look";

@palette { color: #ffc52e; gray: warm }

:root {
  --font-heading: Rockwell, "Roboto Slab", "Bitter", Georgia, serif;
  --radius: 10px;
  --peat: #1d1913;
  --panel: #2c261d;
  --raised: #3b3327;
  --cream: #f8efd9;
  --faded: #c0b39a;
  --yellow: #ffc52e;
  --green: #a9dd6e;
  --red: #ff9478;
  --blue: #9ff0ff;
}

html, body { background: var(--peat); color: var(--cream) }

body::before {
  content: "";
  display: block;
  height: 6px;
  background: repeating-linear-gradient(-45deg, var(--yellow) 0 12px, var(--peat) 12px 24px);
}

h1, h2, h3, p, dl, dd, ol, ul, figure { margin: 0 }

/* Stet draws its own messages outside the page, in colors of their own. */
:where(.dark button:not(.plain, .ghost, .link, .primary, .danger, th *, :hover)) { background: #4b4131 }

.panel { padding: 14px 16px; border-radius: 14px; background: var(--panel) }
.loss { color: var(--red) }

.eyebrow {
  font: 700 .72rem/1.5 var(--font-sans);
  letter-spacing: .08em;
  text-transform: uppercase;
  color: var(--yellow);
}

/* A vehicle and its tow line have the same paint. */
.truck { --paint: #e2483a }
.quad { --paint: #f27fb2 }
.pickup { --paint: #4a9be8 }
.winch { --paint: #2fc4b2 }
.tractor { --paint: #56b445 }
.digger { --paint: #fb8a2a }
.bulldozer { --paint: #ffc52e }
.hired_tractor, .hired_bulldozer, .hired_tank { --paint: #b596f2 }

/* The one big button on a screen. */
.lever {
  display: block;
  width: 100%;
  padding: 10px 24px;
  border-radius: 12px;
  background: var(--yellow);
  box-shadow: 0 5px 0 #a87807;
  color: var(--peat);
  font: 700 1.6rem/1.2 var(--font-heading);
  text-align: center;
  cursor: pointer;
  transition: translate .08s, box-shadow .08s;
}

.lever small { font: 600 .9rem var(--font-sans); color: inherit }
.lever:enabled:hover { background: #ffd45e }
.lever:enabled:active { translate: 0 4px; box-shadow: 0 1px 0 #a87807 }
.lever:disabled { background: var(--raised); box-shadow: 0 5px 0 var(--peat); color: var(--faded); cursor: default }

@media (prefers-reduced-motion: reduce) {
  *, ::before, ::after { animation: none !important; transition: none !important }
}
