.controls { display: grid; gap: 14px }
.stakes { display: flex; align-items: center; justify-content: space-between; gap: 8px }
.stakes p { font-size: .85rem; color: var(--faded) }
.stakes b { color: var(--cream) }

/* On a phone, Pull goes beside the chance, so that both are in view with the bog. */
@media (max-width: 700px) {
  .one-chain { grid-template-columns: minmax(0, 1fr); gap: 8px; padding: 8px 12px 12px }
  .one-chain > :is(:global(.gauge), .lever) { grid-area: 1 / 1 }
  .one-chain .lever { place-self: start end; z-index: 1; width: 150px; padding: 9px 0; font-size: 1.3rem; scroll-margin-bottom: 10px }
  .one-chain .lever small { font-size: .8rem }
  .one-chain :global(figcaption) { display: flex; align-items: center; gap: 4px; min-height: 48px; margin-right: 156px; font-size: .75rem; line-height: 1.15 }
  .one-chain :global(figcaption b) { font-size: 2rem }
}
