.casing, .route { fill: none; stroke-linecap: round; stroke-linejoin: round; }
.casing { stroke: var(--paper); stroke-opacity: 0.75; stroke-width: 3.6; }
.route { stroke: var(--route); stroke-width: 1.6; stroke-dasharray: 4 3.5; }
.chosen .casing { stroke-width: 5; }
.chosen .route { stroke-width: 2.4; stroke-dasharray: none; }
.arrowhead { fill: var(--route); stroke: var(--paper); stroke-width: 0.7; }

.letter circle { fill: var(--paper); stroke: var(--ink); }
.letter text { fill: var(--ink); font-size: 9.5px; font-weight: 700; text-anchor: middle; }
.letter.chosen circle { fill: var(--route); stroke: var(--paper); }
.letter.chosen text { fill: var(--paper); }
