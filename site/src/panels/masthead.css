.masthead { display: flex; flex-wrap: wrap; align-items: center; gap: 6px 24px; padding: 10px 0 }
h1 { display: flex; align-items: center; gap: 10px; margin-right: auto; font-size: 1.8rem; color: var(--yellow) }
.logo { flex: none; width: 56px; height: 42px; padding: 4px; border-radius: 10px; background: var(--cream) }
ol { display: flex; gap: 4px; padding: 0; list-style: none }

.pip {
  display: grid;
  place-content: center;
  width: 26px;
  height: 26px;
  margin: 0;
  border-radius: 50%;
  background: var(--raised);
  color: var(--peat);
  font-size: .85rem;
  font-weight: 700;
}

.waiting { color: var(--faded) }
.current { background: var(--yellow) }
.paid { background: var(--green) }
.unpaid { background: var(--red) }

.tools { display: flex }
.profit { font-size: .85rem; color: var(--faded) }
.profit b { font: 700 1.4rem var(--font-heading) }
.profit b:not(.loss) { color: var(--cream) }

/* This makes room for "Not saved" below it, so that nothing else moves. */
.profit:has(:global(.unsaved)), .profit:has(:global(.unsaved)) b { line-height: 1 }
.profit :global(.unsaved) { margin-top: 2px }

@media (max-width: 700px) {
  .masthead { justify-content: space-between; column-gap: 6px }
  h1 { width: 100%; font-size: 1.45rem }
  .logo { width: 44px; height: 32px }
}
