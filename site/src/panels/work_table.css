.table-heading { display: flex; flex-wrap: wrap; align-items: center; gap: 0.5rem; margin-bottom: 0.6rem; }
.total { margin: 0 auto 0 0; }
.total strong { font-size: 1.25rem; }

.treatment { display: inline-flex; align-items: center; gap: 0.5rem; }

@media print { .table-heading button { display: none; } }
