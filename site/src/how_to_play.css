.rules {
  display: grid;
  grid-template-columns: repeat(auto-fit, minmax(min(15rem, 100%), 1fr));
  gap: 1.25rem 2rem;
  padding: 0.5rem 0 0;
  list-style: none;
}

h3 { display: flex; align-items: center; gap: 0.5rem; margin-bottom: 0.25rem; font-size: 1.125rem }
h3 :global(svg) { color: var(--brass) }
p { color: var(--muted-foreground); font-size: 0.9375rem }
