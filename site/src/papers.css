.record, .words-used { margin: 0; padding: 0; list-style: none }

.record li { display: flex; align-items: start; gap: 0.75rem; margin: 0; padding-block: 0.875rem }
.record li:first-child { padding-top: 0 }
.record li + li { border-top: 1px solid var(--border) }
.record p { margin: 0 }

.said { display: grid; flex: 1; justify-items: start; gap: 0.25rem; overflow-wrap: anywhere }
.void { color: var(--muted-foreground) }
.void del { font: 1.125rem/1.75 var(--font-heading) }
.outcome { display: grid; justify-items: center; white-space: nowrap }

.words-used { display: flex; flex-wrap: wrap; gap: 0.375rem; margin-top: 0.75rem }
.words-used li { margin: 0; padding: 0.125rem 0.625rem; border-radius: 1rem; background: var(--muted); overflow-wrap: anywhere }
