@import "stet/look";

@palette { color: #17665f; gray: warm }

:root {
  --font-size: 14px;
  --font-heading: "Iowan Old Style", Charter, Georgia, serif;

  /* The map keeps these colors in dark mode too, as a paper one would. */
  --paper: #fffaf0;
  --ink: #2b2622;
  --grass: #e9dfae;
  --brush: #c2c78e;
  --timber: #8fb083;
  --water: #9ccbdc;
  --flame: #d9380f;
  --route: #8c0f1b;
  --graze: #6b3a99;
  --thin: #0d6b70;
  --clear: #33241d;
}

/* The page is as wide as it can be with the whole map, and the years under it, in the window. */
.planner { max-width: calc(max(52rem, (100vh - 15rem) * 1.5) + 30.5rem); margin-inline: auto; padding: 0 1.25rem 3rem; }

.masthead { display: flex; flex-wrap: wrap; align-items: center; gap: 0.25rem 1rem; padding-block: 0.7rem; }
.masthead h1 { display: flex; align-items: center; gap: 0.4rem; margin: 0; font-size: 1.4rem; }
.masthead h1 svg { color: var(--flame); }
.masthead .actions { display: flex; gap: 0.25rem; margin-inline-start: auto; }
.masthead p { margin: 0; color: var(--muted-foreground); }

.planner main { display: grid; grid-template-columns: minmax(0, 1fr) 27rem; gap: 1rem; align-items: start; }
.reports { --row-background: var(--card); padding-top: 0.3rem; }
.workbench, .sidebar { display: grid; grid-template-columns: minmax(0, 1fr); gap: 0.6rem; }

.panel {
  display: grid; grid-template-columns: minmax(0, 1fr); gap: 0.45rem; padding: 0.7rem 0.85rem;
  background: var(--card); border: 1px solid var(--border); border-radius: var(--radius);
}
.panel h2 { margin: 0; font-size: 1.05rem; }

.caption { margin: 0; color: var(--muted-foreground); font-size: 0.8rem; }
.cards { margin: 0 -0.5rem; padding: 0; list-style: none; }

.findings { padding-top: 0.3rem; }
.findings [role="tabpanel"] { max-height: 40rem; margin: 0 -0.5rem; padding: 0 0.5rem; overflow-y: auto; }

.reports td { padding-block: 0.3rem; height: auto; }
/* Beside "Year 1", a bare count of its jobs reads as part of the number. */
.work-table .table-count { display: none; }
.fire-table :is(th, td) { padding-inline: 0.2rem; font-size: 0.8rem; }

.swatch { display: inline-block; flex: none; width: 0.95rem; height: 0.95rem; border: 1px solid #8888; border-radius: 3px; }
.swatch.graze { background: radial-gradient(var(--graze) 28%, #c9a6e8 32%) 0 0 / 5px 5px; }
.swatch.thin { background: repeating-linear-gradient(135deg, var(--thin) 0 1.5px, #7fd6d0 0 4px); }
.swatch.clear { background: var(--clear); }

/* In one column, the findings come straight after the map, and the long reports after them. */
@media print, (max-width: 1000px) {
  .planner { padding-inline: 0.6rem; }
  .planner main { grid-template-columns: minmax(0, 1fr); gap: 0.6rem; }
  .workbench, .sidebar { display: contents; }
  .findings [role="tabpanel"] { max-height: none; }
  .reports, .guide { order: 1; }
}

@media (max-width: 700px) {
  .masthead p { display: none; }
  .masthead h1 { font-size: 1.25rem; }
}

@media print {
  .planner { print-color-adjust: exact; }
  .masthead .actions, .frame button, [role="tab"][aria-selected="false"] { display: none; }
  .fire-controls, .findings, .guide { break-inside: avoid; }
}
