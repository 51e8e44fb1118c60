.benches { display: grid; gap: 0.125rem; margin: 0 -0.5rem; padding: 0; list-style: none }
.benches:empty { display: none }

li { display: flex; align-items: center; gap: 0.625rem; padding: 0.375rem 0.5rem; border-radius: var(--radius) }
.name { flex: 1; font-weight: 500; overflow-wrap: anywhere }
li[aria-current] { box-shadow: inset 0 0 0 2px var(--seat) }

.moves { display: grid; grid-template-columns: repeat(3, 2.625rem); gap: 0.25rem; font-size: 0.8125rem }
.to-come { min-height: 1.5rem; border: 1px dashed var(--input); border-radius: 1rem; opacity: 0.5 }
