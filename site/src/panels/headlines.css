header p { margin: 0.1rem 0 0; color: var(--muted-foreground); font-size: 0.8rem; }
h3 {
  margin: 0.2rem 0 -0.2rem; color: var(--muted-foreground);
  font: 600 0.68rem var(--font-sans); letter-spacing: 0.07em; text-transform: uppercase;
}

ul { margin: 0 -0.5rem; padding: 0; list-style: none; }
li { margin: 0; }
li + li { border-top: 1px solid var(--border); }

.place {
  display: grid; grid-template: "name time gain" "cause wild wild" / minmax(0, 1fr) auto auto;
  align-items: center; gap: 0.1rem 0.5rem; width: 100%; padding: 0.45rem 0.5rem;
  border-radius: 6px; text-align: start; font-variant-numeric: tabular-nums;
}
.place:hover { background: var(--muted); }
.place[aria-pressed="true"] { background: color-mix(in srgb, var(--flame) 9%, transparent); box-shadow: inset 0 0 0 1px color-mix(in srgb, var(--flame) 50%, transparent); }

.name { grid-area: name; font-weight: 600; font-size: 0.95rem; }
.time { grid-area: time; justify-self: end; font-size: 1.1rem; white-space: nowrap; }
.cause, .wild { color: var(--muted-foreground); font-size: 0.76rem; }
.cause { grid-area: cause; }
.wild { grid-area: wild; justify-self: end; }

.gain {
  grid-area: gain; display: inline-block; min-width: 4.3rem; padding: 0.1rem 0.4rem; border-radius: 1rem;
  background: var(--muted); color: var(--muted-foreground); font-size: 0.8rem; text-align: center; white-space: nowrap;
}
.gain.some { background: var(--primary); color: var(--primary-foreground); font-weight: 700; }
