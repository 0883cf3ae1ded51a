.caption { margin-bottom: 0.4rem; }
.verdict, .bought { font-weight: 600; }
small { display: block; }
