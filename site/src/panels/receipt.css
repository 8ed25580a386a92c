.receipt { display: grid; gap: 14px; padding-bottom: 20px }
dl { display: grid; grid-template-columns: 1fr auto; gap: 4px 0 }
dt { color: var(--faded) }
dd { text-align: right; font-variant-numeric: tabular-nums }
.total { padding-top: 6px; border-top: 1px dashed #6b5d48; font: 700 1.4rem var(--font-heading) }
dt.total { display: flex; align-items: center; gap: 10px }
dd.total:not(.loss) { color: var(--green) }
