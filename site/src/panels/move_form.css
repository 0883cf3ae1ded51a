.move, label { display: flex; flex-flow: row wrap; align-items: center; gap: 0.5rem; }
select { width: auto; }
.refusal { flex-basis: 100%; margin: 0; }
.shield { position: fixed; z-index: 10; width: 3rem; height: 3rem; translate: -50% -50%; }

@media print { .move { display: none; } }
