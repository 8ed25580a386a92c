.tag {
  position: absolute;
  display: flex;
  align-items: center;
  width: max-content;
  translate: -50% calc(3cqw - 50%);
  font-size: max(9.5px, 1.4cqw);
  font-weight: 700;
  line-height: 1.45;
  pointer-events: none;
}

/* This covers its machine, and lies under the tags, so that it takes no press from a recall. */
.line-picker {
  position: absolute;
  translate: -50% -42%;
  width: 10.2cqw;
  height: 8.4cqw;
  padding: 0;
  border-radius: 2.5cqw;
  background: none;
  cursor: pointer;
}

.line-picker:is(:hover, [aria-pressed=true]) { box-shadow: 0 0 0 2px var(--cream) }
.movable { box-shadow: inset 0 0 0 max(1px, .2cqw) var(--cream) }

/* A vehicle's letter stands above its tag, which the label of a hook may cover, and between its lines. */
.pin {
  position: absolute;
  z-index: 2;
  display: flex;
  translate: -50% -100%;
  font-size: max(9.5px, 1.9cqw);
  pointer-events: none;
}

.pin :global(.letter) { box-shadow: 0 0 0 1px var(--peat) }

/* A fitting's badge is on the roof, which the mud never covers. */
.fitted { position: absolute; display: flex; translate: -50% calc(-2.9cqw - 50%); font-size: max(8.5px, 1.7cqw) }
.fitted.raised { translate: -50% calc(-2.9cqw - 100%) }

.its-die { z-index: 1; width: max(17px, 3.3cqw) }
.its-die:not(:last-child) { margin-right: -.5em }
.tumbling { animation: tumble .35s linear infinite }
.rolled { scale: 1.3; translate: -.3em 0; animation: land .3s ease-out }

.need, .recall, .outcome {
  display: flex;
  align-items: center;
  gap: .2em;
  padding: 0 .55em;
  border-radius: 1em;
  background: var(--peat);
  color: var(--cream);
  font: inherit;
}

.eye :global(svg) { display: block; width: .85em; height: .85em; color: var(--yellow); stroke-width: 3.5 }
.outcome { background: var(--green); color: var(--peat); box-shadow: 0 0 0 2px var(--peat); animation: land .3s ease-out }
.outcome.stalled { background: var(--red) }
.recall { position: relative; background: var(--cream); color: var(--peat); cursor: pointer; pointer-events: auto }
.recall:hover { background: var(--yellow) }

/* This gives a finger more to hit. */
.recall::after { content: ""; position: absolute; inset: -3px -3px -8px }

/* The button appears a moment late, so that a double click on a patch can't undo itself. */
.recall { animation: hold-off .4s }

@container (max-width: 640px) {
  .tag + .tag .word, .tag:has(+ .tag) .word { display: none }
}

@keyframes tumble { to { rotate: 360deg } }
@keyframes land { from { scale: 2.2 } }
@keyframes hold-off { from { opacity: 0; pointer-events: none } to { pointer-events: none } }
