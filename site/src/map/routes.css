.casing, .route { fill: none; stroke-linecap: round; stroke-linejoin: round; }
.casing { stroke: var(--paper); stroke-opacity: 0.8; stroke-width: 4.5; }
.route { stroke: var(--route); stroke-width: 2; }
.arrowhead { fill: var(--route); stroke: var(--paper); stroke-width: 0.7; }
