/* The look lays a label out for a form. */
label { display: block; gap: 0; min-width: auto; font-weight: inherit }

/* A tag hangs below the middle of its patch, and so does the near miss that lies under it. */
.tag, .near-miss { --tag-drop: 3cqw; --tag-line-height: 1.45; font-size: max(9.5px, 1.4cqw) }

.tag {
  display: flex;
  align-items: center;
  width: max-content;
  translate: -50% calc(var(--tag-drop) - 50%);
  font-weight: 700;
  line-height: var(--tag-line-height);
}

/* Only what's painted takes a press. */
.tag, .fitted, .pin { pointer-events: none }
.need, .recall, .its-die :global(path), .fitted > :global(*), .pin :global(.letter) { pointer-events: auto }

/* Each of these covers all of its own vehicle, and none of any other. Only the truck needs a plot's width. */
.plot, .line-picker {
  translate: -50% -62%;
  width: 12cqw;
  height: 7.9cqw;
  padding: 0;
  border-radius: 1.5cqw;
  background: none;
}

.line-picker { width: 10.2cqw }
.line-picker, .tag:has(.movable) { cursor: pointer }
.line-picker:is(:hover, [aria-pressed=true]) { box-shadow: 0 0 0 2px var(--cream) }
.movable { box-shadow: inset 0 0 0 max(1px, .2cqw) var(--cream) }

/* A vehicle's letter stands above its tag, which the label of a hook may cover, and between its lines. */
.pin {
  z-index: 2;
  display: flex;
  translate: -50% -100%;
  font-size: max(9.5px, 1.9cqw);
}

.pin :global(.letter) { box-shadow: 0 0 0 1px var(--peat) }

/* A fitting's badge is on the roof, which the mud never covers. */
.fitted { display: flex; translate: -50% calc(-2.9cqw - 50%); font-size: max(8.5px, 1.7cqw) }
.fitted.raised { translate: -50% calc(-2.9cqw - 100%) }

.its-die { z-index: 1; width: max(17px, 3.3cqw) }
.its-die:not(:last-child) { margin-right: -.5em }
.tumbling { animation: tumble .35s linear infinite }
.rolled { scale: 1.3; translate: -.3em 0; animation: land .3s ease-out }

.need, .recall, .outcome {
  display: flex;
  align-items: center;
  gap: .2em;
  padding: 0 .55em;
  border-radius: 1em;
  background: var(--peat);
  color: var(--cream);
  font: inherit;
}

.eye :global(svg) { display: block; width: .85em; height: .85em; color: var(--yellow); stroke-width: 3.5 }
.outcome { background: var(--green); color: var(--peat); box-shadow: 0 0 0 2px var(--peat); animation: land .3s ease-out }
.outcome.stalled { background: var(--red) }
.recall { position: relative; background: var(--cream); color: var(--peat); cursor: pointer }
.recall:hover { background: var(--yellow) }

/* This reaches a little past a recall label, to give a finger more to hit. It isn't inside the label,
   since it has to lie under the plots, so it has to be told the label's size and place. */
.near-miss {
  --label-width: 3.7em;  /* The word "recall" and its padding. */
  --label-height: calc(var(--tag-line-height) * 1em);
  --label-shift: .65em;  /* Half of the room that the die takes to its left, on a phone. */
  --margin: 3px;
  --margin-below: 8px;
  width: calc(var(--label-width) + 2 * var(--margin));
  height: calc(var(--label-height) + var(--margin) + var(--margin-below));
  translate: calc(var(--label-shift) - 50%) calc(var(--tag-drop) + (var(--margin-below) - var(--margin)) / 2 - 50%);
  cursor: pointer;
}

/* A phone moves a tap to the nearest control, unless what's tapped has a style for being pressed. */
:is(.plot, label):active { -webkit-tap-highlight-color: transparent }

/* The button appears a moment late, so that a double click on a patch can't undo itself. */
.recall, .near-miss { animation: hold-off .4s }

@container (max-width: 640px) {
  .has-company .word { display: none }
}

/* With room, a letter only lies over its own hook, which has to have the pointer to show its line. */
@container (min-width: 641px) {
  .pin.on-hook :global(.letter) { pointer-events: none }
}

@keyframes tumble { to { rotate: 360deg } }
@keyframes land { from { scale: 2.2 } }
@keyframes hold-off { from { opacity: 0; pointer-events: none } to { pointer-events: none } }
