.offer {
  translate: -50% -50%;
  display: grid;
  place-content: center;
  width: 10.2cqw;
  height: 8cqw;
  padding: 0;
  border: 2px dashed #fff6dccc;
  border-radius: 50%;
  background: #1d191355;
  color: #fff;
  font-size: max(11px, 2cqw);
  line-height: 1.05;
  text-align: center;
  text-shadow: 0 1px 2px #000;
  white-space: nowrap;
  cursor: pointer;
  animation: appear .18s ease-out;
}

.short { font-size: .8em }
.offer small { display: block; font-size: .72em; color: inherit }

/* These letters are dark, so that the one on the vehicle stands out from them. */
.offer :global(.letter) { min-width: .85em; margin: -.1em 0 -.1em .1em; background: var(--peat); color: var(--blue); font-size: .82em }

/* The label makes way for the preview of the machine, or for the vehicle that's under it. */
.offer:is(:hover, :focus-visible, .hook) {
  z-index: 1;
  border: 3px solid var(--yellow);
  background: #ffc52e22;
}

/* It's as wide as a patch, and ends above the letters of the next row. */
.offer:is(:hover, :focus-visible, .hook) > span {
  min-width: 11cqw;
  border-radius: .4em;
  background: var(--yellow);
  color: var(--peat);
  text-shadow: none;
  translate: 0 calc(50% + var(--drop, .8cqw));
  pointer-events: none;
}

/* These labels stay over the next row, where a press that missed one would hit what it hides. */
.offer:is(:focus-visible, .hook) > span { pointer-events: auto }

/* On a phone the words are as wide as the ring, which is faint so that they can be read. */
@container (max-width: 640px) {
  .offer { --drop: .1cqw; border: 1px dashed #fff6dc77; line-height: max(9px, 1.7cqw) }
  .offer b { font-family: Arial, sans-serif; letter-spacing: -.04em; line-height: 0 }
}

@keyframes appear { from { opacity: 0 } }
