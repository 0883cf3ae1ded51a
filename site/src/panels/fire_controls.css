.segmented { display: flex; width: 100%; }
.segmented button { flex: 1 1 auto; padding-inline: 0.3rem; font-size: 0.78rem; white-space: nowrap; }

.clock { display: grid; grid-template-columns: 6rem 1fr 3.6rem; gap: 0.6rem; align-items: center; }
.clock input { min-width: 0; accent-color: var(--flame); }
.minute { text-align: end; font-weight: 600; font-variant-numeric: tabular-nums; white-space: nowrap; }
