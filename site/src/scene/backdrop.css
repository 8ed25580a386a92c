.sky-high { stop-color: var(--sky-high) }
.sky-low { stop-color: var(--sky-low) }
.water-far { stop-color: color-mix(in srgb, var(--water), var(--sky-low) 45%) }
.water-near { stop-color: var(--water) }
.sun { fill: var(--sun, transparent) }
.far-hills { fill: color-mix(in srgb, var(--hills), var(--sky-low) 50%) }
.near-hills { fill: var(--hills) }
.sails { animation: turn 14s linear infinite }
.clouds { fill: #fff9; animation: drift 40s ease-in-out infinite alternate }
.ripple { fill: none; stroke: #ffffff38; stroke-width: 2; stroke-linecap: round }
.raindrops { stroke: #e4f1ff80; stroke-width: 2; animation: fall .6s linear infinite }
.fog { fill: #ffffff48; filter: blur(16px) }

@keyframes turn { to { rotate: 360deg } }
@keyframes drift { to { translate: 70px 0 } }
@keyframes fall { to { translate: 0 305px } }
