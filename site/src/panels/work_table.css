.table-heading { display: flex; flex-wrap: wrap; align-items: center; gap: 0.5rem; margin-bottom: 0.6rem; }
.buttons { display: flex; flex-wrap: wrap; gap: 0.35rem; }
.total { margin: 0 auto 0 0; }
.total strong { font-size: 1.25rem; }

/* This keeps its room when it's empty, so that the rows don't jump, and stays in sight. */
.goings-on {
  position: sticky; top: 0; z-index: 1; display: flex; flex-wrap: wrap; justify-content: space-between;
  column-gap: 1rem; min-height: 1.6em; margin-top: 0.3rem;
}
.goings-on:has(p:not(:empty)) { background: var(--card); }
.goings-on p { margin: 0; }
.news { font-weight: 600; }

/* The margin keeps a job that has just moved from coming to rest under that line. */
.open { min-width: 2rem; padding-inline: 0.25rem; scroll-margin-top: 7rem; }
.treatment { display: inline-flex; align-items: center; gap: 0.35rem; vertical-align: middle; }
.buys-nothing { color: light-dark(#9a3412, #fdba74); font-weight: 600; white-space: nowrap; }
.buys-nothing, .muted { font-size: 0.82rem; }
.muted { white-space: normal; }

@media print {
  .buttons, .hint, .news { display: none; }
  .goings-on { position: static; min-height: 0; }
  .open { min-width: 0; min-height: 0; padding: 0; background: none; font: inherit; }
}
