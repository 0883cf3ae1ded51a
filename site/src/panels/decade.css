.decade { flex: none; width: 80px; height: 27px; margin-inline: 0.3rem 0.5rem; transition: opacity 0.15s; }
.decade[aria-busy="true"] { opacity: 0.35; }

.gained { fill: var(--primary-text); opacity: 0.4; }
.tick { fill: var(--border); }
.now .gained { opacity: 1; }
.now .tick { fill: var(--foreground); }
