.stock { display: grid; grid-template-columns: repeat(3, minmax(0, 1fr)); gap: 10px; padding: 0; list-style: none }
.bay { display: flex; flex-direction: column; gap: 5px; margin: 0; padding: 10px; border-radius: 14px; background: var(--panel) }

header { position: relative; display: flex; align-items: center; gap: 8px; margin-bottom: 3px }
h3 { font: 700 1.05rem/1.2 var(--font-heading) }
.figures { font-size: .75rem; line-height: 1.2; color: var(--faded) }
.picture { flex: none; width: 84px; height: 56px; padding: 12px 18px 2px 2px; border-radius: 8px; background: linear-gradient(#f8efd9, #dccba4) }
.its-die { position: absolute; top: 1px; left: 55px; width: 28px }
.lost .picture, .lost .its-die { filter: grayscale(1); opacity: .5 }
.lost .figures { color: var(--red); font-weight: 700; text-transform: uppercase }

.fitted { display: flex; align-items: center; gap: 6px; padding: 4px 0; font-size: .85rem; font-weight: 600 }

.deal {
  display: flex;
  align-items: center;
  gap: 6px;
  min-height: 44px;
  padding: 4px 10px;
  border-radius: 8px;
  background: #4b4131;
  color: var(--cream);
  font-size: .85rem;
  font-weight: 600;
  line-height: 1.2;
  text-align: left;
  cursor: pointer;
}

.deal:hover { background: #5d513d }
.deal small { display: block; font-size: .72rem; font-weight: 400; color: inherit }
.deal b { margin-left: auto; color: var(--yellow); white-space: nowrap }
.deal.bought { background: none; box-shadow: inset 0 0 0 2px var(--green) }
.bought b { color: var(--green) }

/* The focus has to stay clear of the till, which sticks to the bottom of a small screen. */
.bay, .deal { scroll-margin-bottom: 110px }

@media (max-width: 700px) {
  .stock { grid-template-columns: repeat(2, minmax(0, 1fr)); gap: 6px }
  .bay { padding: 7px }
  .deal { gap: 4px; padding-inline: 6px; font-size: .78rem }
  h3 { font-size: .95rem }
  .picture { width: 72px }
  .its-die { left: 43px }
}
