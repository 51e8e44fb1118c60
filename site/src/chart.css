figure { --house-width: 4.5rem; height: 30rem; margin: 0 }

.cloud.high { top: 17%; left: 52%; width: 17% }
.cloud.low { top: 62%; left: 70%; width: 22% }

figcaption { position: relative; z-index: 1; display: flex; gap: 0.5rem; margin: 0; padding: 0.75rem }

.gauge, .gauge p { margin: 0 }

.gauge {
  padding: 0.375rem 0.75rem;
  border-radius: var(--radius);
  background: color-mix(in srgb, var(--card) 94%, transparent);
  color: var(--foreground);
}

.gauge.row { flex-wrap: nowrap; gap: 0.25rem; padding-inline-end: 0.25rem }
.gauge strong { font: 700 1.875rem/1.1 var(--font-heading) }
#gap { margin-inline-start: 0.5rem }

/* The margins leave room for the House in the top right corner. */
.plot { position: absolute; inset: 6.5rem calc(var(--house-width) / 2 + 0.375rem) 2rem 3rem }
.lines { position: absolute; width: 100%; height: 100%; overflow: visible }

.grid { stroke: var(--sky-ink); opacity: 0.14 }
.grid.start { opacity: 0.55 }
text { fill: var(--sky-ink); font-size: 0.8125rem }
.tick { text-anchor: end; dominant-baseline: central }
.round { text-anchor: middle }
.sealed-round { fill: #f0cf7e; opacity: 0.22 }
.sealed-label { font-weight: 600; letter-spacing: 0.08em; text-anchor: middle; text-transform: uppercase }

.leg, .stop, .target { --trail: color-mix(in srgb, var(--seat), white var(--trail-glow)) }
.leg { stroke: var(--trail); stroke-width: 3.5; stroke-linecap: round }
.leg.idle { stroke-dasharray: 0 7 }
.stop { fill: var(--trail); stroke: var(--card); stroke-width: 2 }

.target { position: absolute; inset-inline: 0; margin-top: -1px; border-top: 2px dashed var(--trail); pointer-events: none }

.target span {
  position: absolute;
  left: 0.25rem;
  max-width: 7rem;
  padding: 0 0.5rem;
  overflow: hidden;
  translate: 0 -55%;
  border-radius: 1rem;
  background: var(--seat);
  color: white;
  font-size: 0.75rem;
  font-weight: 600;
  line-height: 1.125rem;
  text-overflow: ellipsis;
  white-space: nowrap;
}

.target.indented span { left: 7.5rem }
.target.ahead span { left: auto; right: 0.25rem }

.house { position: absolute; width: var(--house-width); translate: -50% -100%; pointer-events: none }

@media (prefers-reduced-motion: no-preference) {
  .house { transition: left 1.4s ease-in-out, top 1.4s ease-in-out }
  .leg, .stop, .target { animation: appear 1.4s }
}

@keyframes appear { from { opacity: 0 } }

/* This makes room for the envelopes above it. */
@media (min-width: 56rem) {
  figure.closing { height: clamp(20rem, 100dvh - 26rem, 30rem) }
}

@media (max-width: 40rem) {
  figure { --house-width: 3rem; height: 21rem }
  figure.ended { height: 26rem }
  .gauge strong { font-size: 1.5rem }
}
