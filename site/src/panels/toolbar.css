.toolbar { display: flex; flex-wrap: wrap; align-items: center; gap: 0.4rem 0.6rem; }
.segmented button { padding-inline: 0.45rem; }
.history { display: flex; margin-inline-start: auto; }
.tools small { color: var(--muted-foreground); font-weight: 400; }

.advice { margin: -0.2rem 0; min-height: 1.5em; color: var(--muted-foreground); }
.advice.notice { color: light-dark(#9a3412, #fdba74); font-weight: 600; }

@media (max-width: 700px) {
  .tools { display: flex; width: 100%; }
  .tools button { flex: 1; flex-direction: column; gap: 0.15rem; height: auto; padding: 0.35rem 0; }
  .tools small { font-size: 0.7rem; }

  /* The map mustn't jump when a notice takes the place of the advice. */
  .advice { min-height: 3em; }
}

@media print { .toolbar, .advice { display: none; } }
