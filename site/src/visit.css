.visit { display: grid; grid-template: auto auto 1fr / minmax(0, 1fr) 400px; gap: 12px 16px; align-items: start }
hgroup { grid-column: 1 / -1 }
hgroup p { font-size: .9rem; color: var(--faded) }
h2 { font: 700 1.6rem var(--font-heading); outline: none }

.next, .till { grid-column: 2 }
.next .panel { border-radius: 0 0 14px 14px }
.next h3 { margin-bottom: 6px; font: 700 1.3rem var(--font-heading) }
dl { display: grid; grid-template-columns: auto 1fr; gap: 2px 12px; font-size: .9rem }
dt { color: var(--faded) }
dd { text-align: right }

.till { display: grid; gap: 10px; padding-bottom: 20px }

@media (max-width: 1000px) {
  .visit { grid-template: none / minmax(0, 1fr) }
  .next, .till { grid-column: 1 }
}
