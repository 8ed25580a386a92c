.depot { display: grid; grid-template-columns: 2fr 1fr; gap: 8px 16px }
section > div { display: grid; grid-auto-flow: column; grid-auto-columns: minmax(0, 1fr); gap: 6px }
h2 { margin-bottom: 6px; font-size: 1rem; white-space: nowrap }
h2 small { font: .75rem var(--font-sans); letter-spacing: 0; color: var(--faded) }

.machine {
  position: relative;
  display: grid;
  grid-template-columns: minmax(0, 1fr);
  gap: 0;
  padding: 0 0 6px;
  overflow: clip;
  border-radius: 10px;
  background: var(--raised);
  color: var(--cream);
  line-height: 1.25;
  text-align: center;
  white-space: nowrap;
  cursor: pointer;
  transition: translate .12s, opacity .2s;
}

.machine:enabled:hover { translate: 0 -3px }
.machine:disabled { opacity: .5; cursor: default }
.machine b { margin-top: 4px; font-size: .85rem; text-transform: capitalize }
.machine small { font-size: .72rem; color: var(--faded) }
.machine[aria-pressed=true] { background: var(--yellow); box-shadow: 0 0 0 3px var(--yellow); translate: 0 -3px }
.machine[aria-pressed=true] :is(b, small) { color: var(--peat) }

.picture { height: 62px; padding: 14px 14px 0 2px; background: linear-gradient(#f8efd9, #dccba4) }
.hired .picture { background: linear-gradient(#efe9fb, #cabfe0) }
.its-die { position: absolute; top: 2px; right: 2px; width: 33px }
.its-badge { position: absolute; top: 3px; left: 3px; display: flex; font-size: .8rem }

/* This lies across the foot of the picture, so that a fitted card is no taller. */
.its-fitting { height: 13px; margin-top: -13px; z-index: 1; background: #1d1913d9; font-size: .68rem; font-weight: 700; line-height: 12px }
.picture:has(~ .its-fitting) { padding-top: 12px; padding-bottom: 13px }

.parked .picture, .stuck .picture, .lost .picture { filter: grayscale(1) }
:is(.stuck, .lost) b + small { color: var(--red); font-weight: 700; text-transform: uppercase }
.lost b { text-decoration: line-through }

@media (max-width: 700px) {
  .depot { grid-template-columns: minmax(0, 1fr); gap: 4px }
  section > div { gap: 4px }
  .machine b { font-size: .68rem }
  .machine small { font-size: .64rem }
  .picture { height: 54px; padding: 18px 2px 0 }
  .hired .picture { height: 36px; padding-top: 3px }
  h2 { margin-bottom: 2px; font-size: .9rem }
  .its-die { width: 26px }
  .its-fitting { font-size: .6rem }
}
