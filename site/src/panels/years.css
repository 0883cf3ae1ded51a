.years { grid-template-columns: 10.5rem minmax(0, 1fr) auto; align-items: center; gap: 0.3rem 1rem; padding-block: 0.45rem; }
.money { margin: 0; color: var(--muted-foreground); font-variant-numeric: tabular-nums; }
.money strong { color: var(--foreground); }

.bars { display: grid; grid-template-columns: repeat(10, minmax(0, 1fr)); }
.year { display: grid; grid-template-columns: 100%; gap: 0.15rem; padding: 0.1rem 8% 0.3rem; border-radius: 6px; color: var(--muted-foreground); }
.year[aria-pressed="true"] { background: var(--muted); color: var(--foreground); font-weight: 700; }
.number { text-align: center; font-size: 0.8rem; }
.bar { display: flex; height: 0.5rem; overflow: hidden; border-radius: 2px; background: var(--border); }
.bar .graze { background: #a673d6; }
.bar .thin { background: #22a5a5; }
.bar .clear { background: light-dark(var(--clear), #b08968); }

/* The thumb stops under the middle of each year's bar. */
.timeline input { display: block; width: calc(90% + 16px); height: 1.2rem; min-height: 0; margin: 0 auto; }

@media (max-width: 700px) {
  .years { grid-template-columns: minmax(0, 1fr); }
  .summary { display: flex; align-items: baseline; justify-content: space-between; }
}

@media print { .years > button, .timeline input { display: none; } }
