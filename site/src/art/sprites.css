.portrait { display: block; width: 100%; height: 100% }
.sprite { stroke: #221b14; stroke-width: 2; stroke-linejoin: round }

.paint { fill: var(--paint) }
.glass { fill: #cdeefa }
.steel { fill: #aab0b3 }
.hub { fill: #f8efd9 }
.lamp { fill: #ffe07a }
.tire { fill: #47423e }
.tread, .links { fill: none; stroke: #17130f; stroke-width: 4 }
.tread { stroke-dasharray: 1 1 }
.links { stroke-dasharray: 4 3; animation: crawl .15s linear infinite var(--engine, paused) }
.wheel { animation: spin .5s linear infinite var(--engine, paused) }

@keyframes spin { to { rotate: 360deg } }
@keyframes crawl { to { stroke-dashoffset: -7 } }
