.subject { line-height: 1.2 }
.asked { color: var(--lamp) }
.choices { display: grid; gap: 0.75rem; width: 100% }

.dial { display: grid; place-items: center; width: 14rem; container-type: inline-size }
.dial > * { grid-area: 1 / 1 }
.dial svg { width: 100%; rotate: -90deg; fill: none }
.ticks { stroke: #fff4; stroke-dasharray: 0.12 0.88; stroke-width: 2.5 }
.track { stroke: #fff2; stroke-width: 4 }
.arc { stroke: var(--lamp); stroke-linecap: round; stroke-width: 4 }
:global(.is-stopped) .arc { stroke: #6f8f8c }
.countdown { display: block; font-size: 21cqi; font-variant-numeric: tabular-nums; font-weight: 600; line-height: 1.1 }

blockquote {
  margin: 0.25rem 0;
  padding: 1.5rem 1.25rem;
  border: 0;
  border-radius: 0.6rem;
  background: #fff6dd;
  box-shadow: 0 0 2.5rem #ffc85755;
  color: #2b2004;
  font: 1.5rem / 1.25 var(--font-heading);
  white-space: pre-line;
}

@media (prefers-reduced-motion: no-preference) {
  blockquote { animation: unseal 0.35s ease-out }
}
@keyframes unseal { from { opacity: 0; scale: 0.92 } }

/* On a phone the dial and the hint shrink, to leave room for the insights. */
@media (width < 52rem) {
  .choices { grid-template-columns: 1fr 1fr; gap: 0.4rem }
  .choices button { padding: 0 0.5rem; font-size: 0.9rem; line-height: 1.2 }
  blockquote { margin: 0; padding: 0.5rem 0.75rem; font-size: 1.15rem }
  .dial { flex: none; width: 8rem }
  .dial small { display: block; font-size: 0.65rem }
  .caption { text-align: start }
  .subject { font-size: 1.2rem }
}
