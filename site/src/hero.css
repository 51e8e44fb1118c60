.hero { display: grid; align-items: center; gap: 1.5rem 2.5rem; padding: clamp(1rem, 3vw, 2.5rem) }

.cloud.high { top: 7%; left: 30%; width: 13% }
.cloud.low { bottom: 6%; left: 40%; width: 17% }

.pitch { display: grid; grid-template-columns: 1fr 2fr; align-items: center; gap: clamp(1rem, 3vw, 2rem) }

h1 { font-size: clamp(1.625rem, 1rem + 2.25vw, 2.875rem); line-height: 1.05 }
p { margin-top: 0.75rem; color: var(--sky-ink); font-size: clamp(0.9375rem, 1.5vw, 1.125rem) }

@media (min-width: 56rem) {
  .hero { grid-template-columns: 1fr 24rem }
}
