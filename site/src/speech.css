.speech { margin: 0; font: 1.125rem/1.75 var(--font-heading); overflow-wrap: anywhere }

.word { padding: 0.0625rem 0.1875rem; border-radius: 0.25rem }

/* Words with no space between them still have marks of their own. */
wbr + .word { margin-inline-start: 0.125rem }

.change {
  min-width: 2.5rem;
  padding: 0.125rem 0.5rem;
  border-radius: 1rem;
  background: var(--muted);
  font-weight: 700;
  text-align: center;
}

.fresh { background: var(--fresh); color: var(--fresh-ink) }
.repeat { background: var(--repeat); color: var(--repeat-ink) }

/* A repeat sags and is underlined, so that color isn't the only sign of one. */
.word.repeat { position: relative; top: 0.125rem; border-bottom: 2px solid }

.forecast { display: flex; align-items: center; gap: 0.5rem; font-size: 0.9375rem }
.sums { flex: 1; color: var(--muted-foreground) }
.caveat { font-size: 0.875rem }
