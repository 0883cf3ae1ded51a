li { display: flex; align-items: center; margin: 0; }
li + li { border-top: 1px solid var(--border); }

button {
  flex: 1; min-width: 0;
  display: grid; grid-template: "name name time gain" "detail wild wild wild" / auto minmax(0, 1fr) auto auto;
  align-items: center; gap: 0.1rem 0.45rem; padding: 0.45rem 0.5rem;
  border-radius: 6px; text-align: start; font-variant-numeric: tabular-nums;
}
button:hover { background: var(--muted); }
button[aria-pressed="true"] {
  background: color-mix(in srgb, var(--flame) 9%, transparent);
  box-shadow: inset 0 0 0 1px color-mix(in srgb, var(--flame) 50%, transparent);
}

.name { grid-area: name; font-weight: 600; font-size: 0.95rem; }
.time { grid-area: time; font-size: 1.1rem; white-space: nowrap; }
.detail, .wild { color: var(--muted-foreground); font-size: 0.76rem; }
.detail { grid-area: detail; }
.wild { grid-area: wild; justify-self: end; white-space: nowrap; }

.gain {
  grid-area: gain; min-width: 4.3rem; padding: 0.1rem 0.4rem; border-radius: 1rem;
  background: var(--muted); color: var(--muted-foreground); font-size: 0.8rem; text-align: center; white-space: nowrap;
}
.gain.some { background: var(--primary); color: var(--primary-foreground); font-weight: 700; }

@media (max-width: 420px) {
  button { grid-template: "name time" "wild gain" "detail detail" / minmax(0, 1fr) auto; }
  .time { justify-self: end; }
  .wild { justify-self: start; }
}
