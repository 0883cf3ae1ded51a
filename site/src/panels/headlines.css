h3 {
  display: flex; justify-content: space-between;
  margin: 0.5rem 0 0.2rem; color: var(--muted-foreground);
  font: 600 0.68rem var(--font-sans); letter-spacing: 0.07em; text-transform: uppercase;
}
h3 span { font-weight: 400; letter-spacing: 0; text-transform: none; font-size: 0.76rem; }
