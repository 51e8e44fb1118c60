.benches { display: grid; gap: 0.125rem; margin: 0 -0.5rem; padding: 0; list-style: none }
.benches:empty { display: none }

li { display: flex; align-items: center; gap: 0.625rem; padding: 0.375rem 0.5rem; border-radius: var(--radius) }
.name { flex: 1; font-weight: 500; overflow-wrap: anywhere }
