/* The transform gives it a layer of its own, which a moving fire doesn't repaint. */
.terrain { display: block; width: 100%; transform: translateZ(0); }

.grass { fill: var(--grass); }
.brush { fill: var(--brush); }
.timber { fill: var(--timber); }
.homes { fill: #f4efe6; stroke: #8d8272; stroke-width: 0.8; }
.water { fill: var(--water); stroke: #5d93ad; stroke-width: 1.2; }

.shadow { fill: #1d2b3a; opacity: 0.05; }
.sunlight { fill: #fffbe6; opacity: 0.07; }
.contour { fill: none; stroke: #5c4a26; stroke-width: 0.5; opacity: 0.3; }
.contour.major { stroke-width: 1; }

.tufts { fill: none; stroke: #a39552; stroke-width: 0.6; opacity: 0.6; }
.bushes { fill: #74844a; opacity: 0.5; }
.trees { fill: #2f5a3e; opacity: 0.55; }

.verge, .road { fill: none; stroke-linecap: square; stroke-linejoin: round; }
.verge { stroke: #4a4239; stroke-width: 5.2; }
.road { stroke: #fffaf0; stroke-width: 3; }
.houses { fill: #5a4c42; stroke: #fffaf0; stroke-width: 1.2; paint-order: stroke; }
