.caption { margin-bottom: 0.6rem; }
.arrival { padding: 0.1rem 0.35rem; border-radius: 5px; font-variant-numeric: tabular-nums; white-space: nowrap; }
.arrival:hover { background: var(--border); }
.arrival small { color: var(--primary-text); font-weight: 700; }
.worst { background: color-mix(in srgb, var(--flame) 16%, transparent); box-shadow: inset 0 0 0 1px var(--flame); font-weight: 700; }
