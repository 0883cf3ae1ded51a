@import "stet/look";

@palette { color: #17665f; gray: warm }

:root {
  --font-size: 14px;
  --font-heading: "Iowan Old Style", Charter, Georgia, serif;

  /* The map keeps these colors in dark mode too, as a paper one would. */
  --paper: #fffaf0;
  --ink: #2b2622;
  --grass: #e9dfae;
  --brush: #c2c78e;
  --timber: #8fb083;
  --water: #9ccbdc;
  --flame: #d9380f;
}

.planner { max-width: 1700px; margin-inline: auto; padding: 0 1.25rem 3rem; }

.masthead { display: flex; flex-wrap: wrap; align-items: center; gap: 0.25rem 1rem; padding-block: 0.7rem; }
.masthead h1 { display: flex; align-items: center; gap: 0.4rem; margin: 0; font-size: 1.4rem; }
.masthead h1 svg { color: var(--flame); }
.masthead p { margin: 0; color: var(--muted-foreground); }

.planner main { display: grid; grid-template-columns: minmax(0, 1fr) 25rem; gap: 1rem; align-items: start; }
.workbench, .sidebar { display: grid; grid-template-columns: minmax(0, 1fr); gap: 0.6rem; }

.panel {
  display: grid; grid-template-columns: minmax(0, 1fr); gap: 0.45rem; padding: 0.7rem 0.85rem;
  background: var(--card); border: 1px solid var(--border); border-radius: var(--radius);
}
.panel h2 { margin: 0; font-size: 1.05rem; }

@media (max-width: 960px) {
  .planner { padding-inline: 0.6rem; }
  .planner main { grid-template-columns: minmax(0, 1fr); }
}
