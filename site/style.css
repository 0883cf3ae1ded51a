@import "stet/look";

@palette { color: #17665f; gray: warm }

:root {
  --font-size: 14px;
  --font-heading: "Iowan Old Style", Charter, Georgia, serif;

  /* The map keeps these colors in dark mode too, as a paper one would. */
  --paper: #fffaf0;
  --ink: #2b2622;
  --grass: #e9dfae;
  --brush: #c2c78e;
  --timber: #8fb083;
  --water: #9ccbdc;
  --flame: #d9380f;
  --route: #8c0f1b;
  --graze: #6b3a99;
  --thin: #0d6b70;
  --clear: #33241d;
}

/* The page is as wide as it can be with the whole map, and the years under it, in the window. */
.planner { max-width: calc(max(52rem, (100vh - 15rem) * 1.5) + 30.5rem); margin-inline: auto; padding: 0 1.25rem 3rem; }

.masthead { display: flex; flex-wrap: wrap; align-items: center; gap: 0.25rem 1rem; padding-block: 0.7rem; }
.masthead h1 { display: flex; align-items: center; gap: 0.4rem; margin: 0; font-size: 1.4rem; }
.masthead h1 svg { color: var(--flame); }
.masthead .actions { display: flex; gap: 0.25rem; margin-inline-start: auto; }
.masthead p { margin: 0; color: var(--muted-foreground); }

.planner main { display: grid; grid-template-columns: minmax(0, 1fr) 27rem; gap: 1rem; align-items: start; }
.reports { --row-background: var(--card); padding-top: 0.3rem; }
.workbench, .sidebar { display: grid; grid-template-columns: minmax(0, 1fr); gap: 0.6rem; }

.panel {
  display: grid; grid-template-columns: minmax(0, 1fr); gap: 0.45rem; padding: 0.7rem 0.85rem;
  background: var(--card); border: 1px solid var(--border); border-radius: var(--radius);
}
.panel h2 { margin: 0; font-size: 1.05rem; }

.caption { margin: 0; color: var(--muted-foreground); font-size: 0.8rem; }
.cards { margin: 0 -0.5rem; padding: 0; list-style: none; }

.findings { padding-top: 0.3rem; }
.findings [role="tabpanel"] { max-height: 40rem; margin: 0 -0.5rem; padding: 0 0.5rem; overflow-y: auto; }

.reports td { padding-block: 0.3rem; height: auto; }
/* Beside "Year 1", a bare count of its jobs reads as part of the number. */
.work-table .table-count { display: none; }

/* The work list has too many columns for the table's usual spacing. */
.work-table { font-size: 0.82rem; }
.work-table table.table-fixed { min-width: 0; font-size: inherit; }
.work-table :is(th, td) { padding-inline: 0.25rem; }
.work-table td.wrap { min-width: 0; }
.work-table .numeric + :not(.numeric, .table-actions) { padding-inline-start: 0.8rem; }
.work-table th .table-sort { height: auto; gap: 0.1rem; padding-block: 0.25rem; line-height: 1.2; white-space: normal; }
.work-table th.numeric .table-sort span { max-width: 3.4rem; text-align: end; }
.work-table th:last-child { width: 2.1rem; }
.work-table td.table-actions { padding: 0; }

/* Rows have room for two lines, so that most stay where they are as their figures come in. */
.work-table tr:not(.table-group) > td { height: 2.8rem; }

/* The rows turn into cards beside the sidebar on a small laptop, as well as on a phone. */
@media screen and (max-width: 1240px) { .work-table { container: data-table / inline-size; } }

/* A card has its four numbers side by side, and keeps the places of those that it lacks. */
@container data-table (max-width: 48rem) {
  .work-table tbody tr { gap: 0; padding-block: 0.4rem 0.6rem; }
  .reports .work-table tbody tr > td:nth-child(n) { height: auto; padding: 0; }
  .work-table tr:not(.table-group) > td { display: block; }
  .work-table tr:not(.table-group) > td:first-child { flex: 0 0 3.6rem; }
  .work-table tr:not(.table-group) > td:empty::after { content: "–" / ""; color: var(--muted-foreground); }
  .work-table td.card-top { flex: 1; }
  .reports .work-table tbody tr > td.wrap:nth-child(n) { padding-inline-start: 3.6rem; }
  .work-table td.wrap::before { width: 3rem; margin-inline-start: -3.6rem; }
  .work-table td.numeric { flex: 1 0 29%; }
  .work-table td:nth-child(1 of .numeric) { flex: 0 0 3.6rem; }
  .work-table td:nth-child(2 of .numeric) { flex-basis: 20%; }
  .work-table td.numeric::before { float: none; width: auto; margin: 0; font-size: 0.72rem; }
}

:is(.fire-table, .figure-table) :is(th, td) { padding-inline: 0.2rem; font-size: 0.8rem; }
.figure-table td { height: 2.3rem; padding-block: 0; }
.job-figures { --row-background: var(--popover); width: 45.5rem; }
.panel .job-figures h2 { margin-bottom: 0.5rem; }
.job-figures h2 + p { margin-top: 0; }

/* It hangs from the top, so that the controls for moving it stay put as its figures come in. */
@media screen { .job-figures { --top: max(1rem, 50dvh - 21rem); margin-top: var(--top); max-height: calc(100dvh - var(--top) - 1rem); } }

.swatch { display: inline-block; flex: none; width: 0.95rem; height: 0.95rem; border: 1px solid #8888; border-radius: 3px; }
.swatch.graze { background: radial-gradient(var(--graze) 28%, #c9a6e8 32%) 0 0 / 5px 5px; }
.swatch.thin { background: repeating-linear-gradient(135deg, var(--thin) 0 1.5px, #7fd6d0 0 4px); }
.swatch.clear { background: var(--clear); }

/* In one column, the findings come straight after the map, and the long reports after them. */
@media print, (max-width: 1000px) {
  .planner { padding-inline: 0.6rem; }
  .planner main { grid-template-columns: minmax(0, 1fr); gap: 0.6rem; }
  .workbench, .sidebar { display: contents; }
  .findings [role="tabpanel"] { max-height: none; }
  .reports, .guide { order: 1; }
}

@media (max-width: 700px) {
  .masthead p { display: none; }
  .masthead h1 { font-size: 1.25rem; }
}

@media print {
  .planner { print-color-adjust: exact; }
  .masthead .actions, .frame button, [role="tab"][aria-selected="false"] { display: none; }
  .work-table tr > :last-child { display: none; }
  .fire-controls, .findings, .guide { break-inside: avoid; }
}
