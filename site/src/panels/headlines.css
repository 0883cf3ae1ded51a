h3 {
  margin: 0.5rem 0 0.2rem; color: var(--muted-foreground);
  font: 600 0.68rem var(--font-sans); letter-spacing: 0.07em; text-transform: uppercase;
}
