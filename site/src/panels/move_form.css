.move, label { display: flex; flex-flow: row wrap; align-items: center; gap: 0.5rem; }
select { width: auto; }
.refusal { flex-basis: 100%; margin: 0; }

@media print { .move { display: none; } }
