.primer { flex: 1; font-size: .88rem; line-height: 1.35 }
.primer ol { margin-bottom: 10px; padding-left: 1.2em }
.primer li { margin-top: 8px; color: var(--faded) }
b { color: var(--cream) }

.handbook { width: 680px; max-width: calc(100vw - 20px); background: var(--panel) }
header { display: flex; align-items: center; justify-content: space-between; gap: 12px }
header h2 { font: 700 1.5rem var(--font-heading) }
h3 { margin: 16px 0 4px }
.handbook p { margin: 0; font-size: .9rem; color: var(--faded) }
.handbook p + p { margin-top: 8px }
ul { display: grid; gap: 8px; margin: 0; padding: 0 }
ul li { display: grid; grid-template-columns: 64px 1fr; align-items: center; gap: 12px; margin: 0 }
ul span { padding: 3px; border-radius: 8px; background: var(--cream) }
