.frame { position: relative; container-type: inline-size; overflow: hidden; border: 1px solid var(--border); border-radius: var(--radius); }
.map { position: relative; width: 100cqw; }
