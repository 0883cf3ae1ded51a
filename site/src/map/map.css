.map { position: relative; width: 100%; }
.overlay { position: absolute; inset: 0; width: 100%; will-change: transform; }
