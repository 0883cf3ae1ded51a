.toolbar { display: flex; flex-wrap: wrap; align-items: center; gap: 0.4rem 0.6rem; }
.segmented button { padding-inline: 0.45rem; }
.history { display: flex; margin-inline-start: auto; }
.tools small { color: var(--muted-foreground); font-weight: 400; }

.advice { position: relative; margin: -0.2rem 0; min-height: 1.5em; color: var(--muted-foreground); }

/* A notice lies over the advice and takes no room, so that the map never jumps under the brush. */
.covered { visibility: hidden; }
.notice {
  position: absolute; inset: 0 0 auto; z-index: 1; pointer-events: none;
  padding-inline: 0.4rem; border-radius: 4px; box-shadow: 0 0 0 1px var(--border);
  background: var(--background); color: light-dark(#9a3412, #fdba74); font-weight: 600;
}

@media (max-width: 700px) {
  .tools { display: flex; width: 100%; }
  .tools button { flex: 1; flex-direction: column; gap: 0.15rem; height: auto; padding: 0.35rem 0; }
  .tools small { font-size: 0.7rem; }

  /* This leaves room for most notices, so that they don't cover the top of the map. */
  .advice { min-height: 3em; }
}

@media print { .toolbar, .advice { display: none; } }
