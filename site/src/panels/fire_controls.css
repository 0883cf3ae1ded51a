.segmented { display: flex; width: 100%; }
.segmented button { flex: 1 1 auto; padding-inline: 0.3rem; font-size: 0.78rem; white-space: nowrap; }

.clock { display: grid; grid-template-columns: 6rem 1fr 3.6rem; gap: 0.6rem; align-items: center; }
.clock input { min-width: 0; accent-color: var(--flame); }
.minute { text-align: end; font-weight: 600; font-variant-numeric: tabular-nums; white-space: nowrap; }

.key { display: flex; flex-wrap: wrap; justify-content: space-between; gap: 0.2rem 0.7rem; margin: 0; padding: 0; list-style: none; }
.key li { display: flex; align-items: center; gap: 0.35rem; margin: 0; color: var(--muted-foreground); font-size: 0.76rem; }
.line { width: 1.3rem; border-top: 2.5px solid var(--flame); }
.dotted { border-top-style: dotted; }
.dashed { border-top: 2px dashed light-dark(var(--route), #f08a92); }

@media screen { .on-paper { display: none; } }
@media print {
  .segmented, .clock :is(button, input) { display: none; }
  .clock { display: block; }
  .minute::after { content: " after the strike"; }
}
