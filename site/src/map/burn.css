.burned { fill: #ff8a2b; fill-opacity: 0.32; }
.front { fill: none; stroke: var(--flame); stroke-width: 2.4; }
.band { fill: #b3200f; fill-opacity: 0.045; stroke: #8a1a0a; stroke-opacity: 0.4; stroke-width: 0.7; }
.wild-front { fill: none; stroke: var(--flame); stroke-width: 1.5; stroke-dasharray: 1.5 4; stroke-linecap: round; }
