@import "stet/look";

/* The green of the benches. The build works out the page's other colors from it. */
@palette { color: #1d6b4f; gray: warm }

:root {
  --font-heading: "Iowan Old Style", "Palatino Linotype", Palatino, Georgia, "Liberation Serif", serif;
  --font-size: 16px;
  --radius: 0.625rem;

  --brass: #8a6412;
  --sky: linear-gradient(#a5d2f0, #daedf8 60%, #fcefd6);
  --sky-ink: #23405a;
  --cloud: #ffffffb0;
  --trail-glow: 0%;
  --fresh: #e0f3ea;
  --fresh-ink: #0d5236;
  --repeat: #fbe6dc;
  --repeat-ink: #933012;
}

@media screen and (prefers-color-scheme: dark) {
  :root {
    --brass: #e2bb5e;
    --sky: linear-gradient(#0e1a36, #1d3357 60%, #433f63);
    --sky-ink: #d3e0f2;
    --cloud: #ffffff14;
    --trail-glow: 45%;
    --fresh: #143528;
    --fresh-ink: #a4e8c6;
    --repeat: #46211a;
    --repeat-ink: #ffb9a0;
  }
}

h2 { font-family: var(--font-heading); font-size: 1.375rem }
.card :is(h2, p, form) { margin-block: 0 }
.brand { font-family: var(--font-heading); font-size: 1.25rem }
.account-link { color: inherit; text-decoration: none }

.choices { display: flex; flex-wrap: wrap; gap: 0.5rem }
.choices .primary { flex: 1 1 auto }

.eyebrow {
  display: block;
  color: var(--muted-foreground);
  font-size: 0.75rem;
  font-weight: 600;
  letter-spacing: 0.08em;
  text-transform: uppercase;
}

.sky {
  position: relative;
  isolation: isolate;
  overflow: hidden;
  border-radius: calc(var(--radius) * 1.5);
  background: var(--sky);
}

.cloud { position: absolute; z-index: -1; fill: var(--cloud) }

@media (prefers-reduced-motion: no-preference) {
  .bobbing { animation: bob 3s ease-in-out infinite alternate }
}

@keyframes bob { from { rotate: -1.5deg } to { rotate: 1.5deg; translate: 0 -3% } }

/* Each member keeps one color on the benches, in the record and on the chart. */
.seat-0 { --seat: #b4372f }
.seat-1 { --seat: #2457b8 }
.seat-2 { --seat: #96620a }
.seat-3 { --seat: #7a3fb0 }
.seat-4 { --seat: #0c7478 }
.seat-5 { --seat: #b32d78 }
.seat-6 { --seat: #52720f }
.seat-7 { --seat: #566070 }
.seat-avatar { background: var(--seat); color: white }

.masthead { font: 700 1.75rem var(--font-heading) }
.sign-in { width: 100%; max-width: 24rem; margin-inline: auto }
.signed-out { visibility: hidden }
.sign-in-again { width: 26rem; border: 0; background: none; box-shadow: none }
.sign-in-again[open] { display: grid; gap: 1rem }
.sign-in-again > .row { order: -1 }
.sign-in-again::backdrop { background: var(--background) }
fieldset[name=code] { display: contents }
