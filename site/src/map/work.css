.graze { --hatching: url(#graze); --edge: var(--graze); }
.thin { --hatching: url(#thin); --edge: var(--thin); }
.clear { --hatching: var(--clear); --edge: var(--clear); }

.fresh { opacity: 0.88; }
.edge { stroke: var(--edge); stroke-width: 2.4; stroke-linejoin: round; }
.fill { fill: var(--hatching); }

.brush-tip { fill: #fff; fill-opacity: 0.45; stroke: var(--ink); stroke-width: 0.7; }
