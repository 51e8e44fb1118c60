h1 { font-size: clamp(1.5rem, 1rem + 1.75vw, 2.25rem); overflow-wrap: anywhere }

.chamber { display: grid; grid-template-columns: minmax(0, 1fr); align-items: start; gap: 1.24rem }
.gathering .business { order: -1 }
.papers { display: grid; grid-template-columns: minmax(0, 1fr); gap: 1rem }
.business { overflow-wrap: anywhere }
.my-move { box-shadow: 0 0 0 2px var(--primary) }

/* In one column, the envelopes would push down the floor of someone who has a move to make. */
@media (width < 56rem) {
  .closing .business:has(.my-move) { display: contents }
  .closing > :global(figure), .closing .my-move { order: -1 }
}

@media (min-width: 56rem) {
  .chamber { grid-template: auto 1fr / minmax(0, 1fr) 25rem }
  .business { grid-area: 1 / 2 / span 2 }

  /* The envelopes take the first row, and a speech has to be read from across a room. */
  .closing { grid-template-rows: auto auto 1fr }
  .closing .business { grid-row-start: 2 }
  .closing #floor :global(.speech) { font-size: 1.375rem }
}
