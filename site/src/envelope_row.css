/* These sit on the green of the benches, by day and by night. */
.envelopes {
  --paper: #f6ead0;
  --fold: #e6d3aa;
  --crease: #b99f6b;
  --gilt: #f0cf7e;
  --chalk: #c9e2d5;

  padding: 1rem 0.75rem;
  border-radius: calc(var(--radius) * 1.5);
  background: radial-gradient(120% 140% at 50% 0, #1d6b4f, #0d3527);
  color: white;
  text-align: center;
}

h2 { margin: 0 0 0.25rem; color: var(--gilt) }

ol {
  display: grid;
  grid-template-columns: repeat(auto-fit, minmax(4.25rem, 1fr));
  gap: 0.5rem;
  margin: 0 auto;
  padding: 0;
  list-style: none;
}

li { display: flex; flex-direction: column; align-items: center; min-width: 0; margin: 0 }
svg { width: 100%; max-width: clamp(4.5rem, 12vh, 8rem); margin-bottom: 0.25rem; overflow: visible; stroke-linejoin: round }

.name {
  max-width: 100%;
  overflow: hidden;
  font: 600 clamp(0.875rem, 0.7rem + 0.6vw, 1.375rem)/1.25 var(--font-heading);
  text-overflow: ellipsis;
  white-space: nowrap;
}

.stage { color: var(--chalk); font-size: clamp(0.75rem, 0.65rem + 0.4vw, 1rem) }
button { margin-top: 0.375rem }

.inside, .pocket, .flap, .raised-flap { stroke: var(--crease); stroke-width: 1.5 }
.inside { fill: var(--crease) }
.pocket { fill: var(--paper) }
.flap, .raised-flap { fill: var(--fold); transform-origin: 60px 40px }
.raised-flap { scale: 1 0 }
.letter { opacity: 0 }
.letter rect { fill: white }
.letter text { fill: var(--seat); font: 700 32px var(--font-heading); text-anchor: middle }
.wax { transform-origin: 60px 80px; scale: 0 }
.wax circle { fill: var(--seat); stroke: color-mix(in srgb, var(--seat), black 25%); stroke-width: 2 }
.wax path { fill: none; stroke: #ffffffc0; stroke-width: 1.5; stroke-linecap: round }
.strike { stroke: var(--chalk); stroke-width: 3; stroke-linecap: round; opacity: 0 }

:is(.unfilled, .struck) :is(.inside, .flap) { fill: transparent; stroke: var(--chalk); stroke-dasharray: 4 5 }
:is(.unfilled, .struck) .pocket { opacity: 0 }
.struck svg { opacity: 0.5 }
.struck .strike { opacity: 1 }
.closed .wax { scale: 1 }
.open .flap { scale: 1 0 }
.open .raised-flap { scale: 1 1 }
.open .letter { opacity: 1; translate: 0 -28px }

[aria-current] svg { filter: drop-shadow(0 0 0.625rem var(--gilt)) }
[aria-current] .stage { color: var(--gilt); font-weight: 600 }

@media (prefers-reduced-motion: no-preference) {
  .inside, .pocket, .strike { transition: fill 0.5s, opacity 0.5s }
  .wax { transition: scale 0.3s }
  .closed .wax { transition: scale 0.4s 0.4s cubic-bezier(0.3, 1.8, 0.6, 1) }
  .flap { transition: fill 0.5s, scale 0.25s 0.3s ease-in }
  .raised-flap { transition: scale 0.25s 0.55s ease-out }
  .letter { transition: opacity 0.2s 0.3s, translate 0.6s 0.8s ease-out }
}

@media (min-width: 56rem) {
  .envelopes { grid-area: 1 / 1 / auto / -1 }
}
