.offer {
  position: absolute;
  translate: -50% -50%;
  display: grid;
  place-content: center;
  width: 10.2cqw;
  height: 8cqw;
  padding: 0;
  border: 2px dashed #fff6dccc;
  border-radius: 50%;
  background: #1d191355;
  color: #fff;
  font-size: max(11px, 2cqw);
  line-height: 1.05;
  text-align: center;
  text-shadow: 0 1px 2px #000;
  white-space: nowrap;
  cursor: pointer;
  animation: appear .18s ease-out;
}

.short { font-size: .8em }
.offer small { display: block; font-size: .72em; color: inherit }
.offer :global(.letter) { margin-left: .2em; font-size: .82em }

/* The label makes way for the preview of the machine, or for the vehicle that's under it. */
.offer:is(:hover, :focus-visible, [aria-label^=Hook]) {
  z-index: 1;
  border: 3px solid var(--yellow);
  background: #ffc52e22;
}

.offer:is(:hover, :focus-visible, [aria-label^=Hook]) > span {
  display: flex;
  align-items: baseline;
  gap: .25em;
  padding: .15em .5em;
  border-radius: 1em;
  background: var(--yellow);
  color: var(--peat);
  text-shadow: none;
  translate: 0 3.2cqw;
  pointer-events: none;
}

@keyframes appear { from { opacity: 0 } }
