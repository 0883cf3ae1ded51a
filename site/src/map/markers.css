text {
  fill: var(--ink); stroke: var(--paper); stroke-width: 3; stroke-linejoin: round; paint-order: stroke;
  font-size: 12px; font-weight: 600; text-anchor: middle;
}

.roadless { fill: var(--ink); fill-opacity: 0.06; stroke: var(--ink); stroke-opacity: 0.45; stroke-dasharray: 7 5; }
.disk { fill: var(--paper); stroke: var(--ink); stroke-width: 1.2; }
.bolt { fill: var(--ink); }
.lit .disk { fill: var(--ink); stroke: var(--paper); }
.lit .bolt { fill: #ffd54a; }
.strike text { font-style: italic; }

.vane circle { fill: var(--paper); fill-opacity: 0.9; stroke: var(--ink); }
.vane path, .vane .still { fill: var(--ink); }
.scale path { fill: none; stroke: var(--ink); stroke-width: 1.5; }

@container (max-width: 560px) {
  text { font-size: 20px; stroke-width: 5; }
  .strike text, .vane text { translate: 0 6px; }
}
