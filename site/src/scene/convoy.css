.body { transition: translate .35s cubic-bezier(.3, 2, .6, 1), rotate .35s }
.sunk .body { rotate: -7deg; transition: translate 1.4s ease-in-out, rotate 1.4s ease-in-out }

.pit, .mire { fill: #3a2817; scale: 0; transition: scale .5s }
.sunk .pit, .sunk .mire { scale: 1 }

.gone .driving { translate: 150px 0; opacity: 0; transition: translate .8s ease-in, opacity .4s .4s }

:global(.abandoned) .sunk .body { transform: translateY(70px); transition: transform 1.6s ease-in }
:global(.abandoned) :is(.line, .ends), :global(.abandoned) .figure:not(.sunk) { opacity: 0; transition: opacity .5s }

.revving { --engine: running }
.revving .body { animation: shudder .07s linear infinite alternate }

.clod { display: none; fill: #3a2817; --rise: -38px }
.revving .clod { display: inline; animation: fling .45s ease-out infinite }
.revving .clod:nth-of-type(2) { --rise: -20px; animation-delay: -.15s }
.revving .clod:nth-of-type(3) { --rise: -54px; animation-delay: -.3s }

.preview { opacity: .8 }
.faint { opacity: .3 }

.sunk .bubble {
  fill: #6f5034;
  transform-box: fill-box;
  transform-origin: bottom;
  animation: bubble 2.6s ease-in infinite;
}

.bubble.late { animation-delay: -1.1s; animation-duration: 3.3s }

.edge, .strands { fill: none }
.edge { stroke: #221b14; stroke-width: 10 }
.strands { stroke: currentColor; stroke-width: 5.5 }
.slack .strands { stroke-dasharray: 24 3 }
.taut .strands { stroke: var(--yellow); stroke-dasharray: 7 2; animation: haul .12s linear infinite }
.ring, .arrow { fill: currentColor; stroke: #221b14; stroke-width: 3; stroke-linejoin: round }
.arrow { fill: #fff }
.hole { fill: #221b14 }

/* A phone draws the bog at a third of its size. */
@container (max-width: 640px) {
  .edge { stroke-width: 13 }
  .strands { stroke-width: 8 }
  .ring, .arrow { scale: 1.25 }
}

@keyframes bubble { 0% { scale: 0 } 85% { scale: 1; opacity: 1 } 100% { scale: 1.5; opacity: 0 } }
@keyframes shudder { to { transform: translate(3px, -1.5px) } }
@keyframes fling { to { translate: -42px var(--rise); opacity: 0 } }
@keyframes haul { to { stroke-dashoffset: 9 } }
