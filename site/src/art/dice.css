.die { display: block; width: 100% }
path { fill: var(--color); stroke: #221b14; stroke-width: 3; stroke-linejoin: round }
text { fill: #221b14; font: 700 17px Arial, sans-serif; text-anchor: middle }
.face { font-size: 24px }

.sides-4 { --color: #ffb9d8 }
.sides-6 { --color: #a9dff5 }
.sides-8 { --color: #b0e59a }
.sides-10 { --color: #ffbb7d }
.sides-12 { --color: #ffdd75 }
.sides-14 { --color: #ffb0a0 }
.sides-20 { --color: #d5c2ff }
