.tag { position: absolute; font-size: max(9.5px, 1.45cqw); line-height: 1.5; pointer-events: none }
.its-die { position: absolute; width: max(19px, 3.5cqw); translate: -50% -100%; top: -3.2cqw; left: -2.8cqw }

.need, .recall {
  position: absolute;
  top: 2.1cqw;
  translate: -50% 0;
  display: flex;
  align-items: center;
  gap: .25em;
  width: max-content;
  max-width: none;
  padding: 0 .55em;
  border-radius: 1em;
  background: var(--peat);
  color: var(--cream);
  font-size: inherit;
  font-weight: 700;
  white-space: nowrap;
}

.eye { width: .75em; height: .75em; border: .17em solid var(--yellow); border-radius: 50% }
.recall { background: var(--cream); color: var(--peat); pointer-events: auto; cursor: pointer }
.recall:hover { background: var(--yellow) }

/* This gives a finger more to hit. */
.recall::after { content: ""; position: absolute; inset: -3px -3px -8px }
