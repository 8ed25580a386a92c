.firm { --top: #9dc05c; --bank: #6b6a45 }
.trees { --top: #5d8a48; --bank: #47502f }
.soft { --top: #806040; --bank: #523a26 }
.churned { --top: #85703f; --bank: #523a26 }

.top, .bank { stroke-width: 9; stroke-linejoin: round; transition: fill 1s, stroke 1s }
.top { fill: var(--top); stroke: var(--top) }
.bank { fill: var(--bank); stroke: var(--bank); stroke-width: 15; translate: 0 7px }
.puddle { fill: #684a2f }
.grass, .glint, .rut { fill: none; stroke-linecap: round }
.grass { stroke: #5c8a38; stroke-width: 2.5 }
.soft .grass { stroke: #a5a457 }
.water .grass { stroke: #31603a }
.glint { stroke: #ffffff26; stroke-width: 2 }
.rut { stroke: #523a26; stroke-width: 9; stroke-dasharray: 5 4; stroke-linecap: butt }
