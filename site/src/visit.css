.visit { display: grid; grid-template: auto auto 1fr / minmax(0, 1fr) 400px; gap: 12px 16px; align-items: start }
hgroup { grid-column: 1 / -1 }
hgroup p { font-size: .9rem; color: var(--faded) }
h2 { font: 700 1.6rem var(--font-heading); outline: none }

.next, .till { grid-column: 2 }
.next .panel { border-radius: 0 0 14px 14px }
.next h3 { margin-bottom: 6px; font: 700 1.3rem var(--font-heading) }
dl { display: grid; grid-template-columns: auto 1fr; gap: 2px 12px; font-size: .9rem }
dt { font-size: inherit; color: var(--faded) }
dd { text-align: right }

.visit > :global(.stock) { grid-area: 2 / 1 / span 2 }

.till { display: grid; gap: 10px; padding-bottom: 20px }
.till p { display: flex; align-items: center; gap: 8px; font-size: .9rem; color: var(--faded) }
.till span:first-child { margin-right: auto }
.till b:not(.loss) { color: var(--cream) }

@media (max-width: 1000px) {
  .visit { grid-template: none / minmax(0, 1fr) }
  .next, .till, .visit > :global(.stock) { grid-area: auto }
  .next { width: 100%; max-width: 520px; justify-self: center }

  /* The profit stays in sight while you shop. */
  .till { position: sticky; bottom: 0; z-index: 2; gap: 6px; padding: 8px 12px 14px; box-shadow: 0 0 0 4px var(--peat) }
  .till .lever { padding-block: 6px; font-size: 1.3rem }
}
