.guide { gap: 0.5rem; padding-block: 0.9rem; font-size: 0.86rem; line-height: 1.45; }
h3 { margin: 0.5rem 0 0; font-size: 0.95rem; }
p, ol, dl { margin: 0; }
ol { padding-inline-start: 1.2rem; }

dl { display: grid; grid-template-columns: minmax(0, 1fr); gap: 0.3rem; }
dl > div { display: grid; grid-template-columns: 7.4rem minmax(0, 1fr); align-items: start; }
dt { display: flex; align-items: center; gap: 0.4rem; color: var(--foreground); }
dd { margin: 0; color: var(--muted-foreground); }

.grass { background: var(--grass); }
.brush { background: var(--brush); }
.timber { background: var(--timber); }
.roadless { border: 1px dashed var(--foreground); border-radius: 50%; }
