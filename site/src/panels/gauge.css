figcaption { font-size: .85rem; color: var(--faded) }
b { margin-right: 4px; font: 700 2.7rem/1 var(--font-heading); color: var(--yellow) }
figcaption:has(:global(.letter)) { display: flex; align-items: center; gap: 4px; line-height: 1.2 }
figcaption :global(.letter) { flex: none; margin-left: auto; font-size: 1.3rem }
.good b { color: var(--green) }
.poor b { color: var(--red) }

svg { display: block; width: 100%; max-height: 110px; margin-top: 4px }
rect { fill: #94714b; stroke: var(--panel); stroke-width: .8 }
.enough { fill: var(--green) }
.axis { stroke: #6b5d48 }
.mark { stroke: var(--cream); stroke-dasharray: 3 2 }
text { fill: var(--faded); font-size: 11px }
.target { fill: var(--cream); font-weight: 700; text-anchor: middle }
