.table-heading { display: flex; flex-wrap: wrap; align-items: center; gap: 0.5rem; margin-bottom: 0.6rem; }
.buttons { display: flex; flex-wrap: wrap; gap: 0.35rem; }
.total { margin: 0 auto 0 0; }
.total strong { font-size: 1.25rem; }

/* This keeps its room when it's empty, so that the rows don't jump, and stays in sight. */
.goings-on {
  position: sticky; top: 0; z-index: 1; display: flex; flex-wrap: wrap; justify-content: space-between;
  column-gap: 1rem; min-height: 1.6em; margin-top: 0.3rem;
}
.goings-on:has(p:not(:empty)) { background: var(--card); }
.goings-on p { margin: 0; }
.news { font-weight: 600; }

@media print {
  .buttons, .hint, .news { display: none; }
  .goings-on { position: static; min-height: 0; }
}
