.controls { display: grid; gap: 14px }
.stakes { display: flex; align-items: center; justify-content: space-between; gap: 8px }
.stakes p { font-size: .85rem; color: var(--faded) }
.stakes b { color: var(--cream) }
