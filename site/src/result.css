.verdict { display: grid; justify-items: center; gap: 0.25rem; text-align: center }
.verdict :global(svg) { width: 2.5rem; height: 2.5rem; color: var(--brass) }
h2 { font-size: 1.875rem; overflow-wrap: anywhere }
.name { display: block; max-width: 7rem; white-space: normal; overflow-wrap: anywhere }
