rect { fill: var(--paper); fill-opacity: 0.93; stroke: var(--ink); stroke-opacity: 0.5; stroke-width: 0.8; }
text { fill: var(--ink); font-size: 11px; text-anchor: middle; }
.name { font-size: 12px; font-weight: 700; }
tspan { fill: #0b6b5d; font-weight: 700; }

/* On a small map only the names are legible, and the list below it has the times. */
@container (max-width: 560px) {
  rect, .when { display: none; }
  .name { font-size: 22px; stroke: var(--paper); stroke-width: 5; stroke-linejoin: round; paint-order: stroke; translate: 0 9px; }
}
