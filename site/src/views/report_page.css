.stats { margin: 0 }
.stats > div { padding-top: 0; border: 0 }
.stats dd { font-variant-numeric: tabular-nums }
.stats small { display: inline; font: 0.9rem var(--font-sans); letter-spacing: 0 }
.working dd { color: var(--working) }
.working .of-which { color: var(--legwork) }
.stuck dd { color: var(--stuck) }

.puzzle-report { break-inside: avoid }
.puzzle-report .row { justify-content: space-between }

.skip {
  display: flex;
  align-items: center;
  gap: 0.7rem;
  max-width: none;
  padding: 0.6rem 0.9rem;
  border-radius: 0.6rem;
  background: color-mix(in srgb, var(--skip) 10%, transparent);
}
.skip :global(svg) { flex: none; color: var(--skip); font-size: 1.2rem }

details { margin: 0; padding: 0; border: 0 }
summary { padding-block: 0.25rem; color: var(--muted-foreground) }

@media print {
  details:not([open]) { display: none }

  /* Paper can't scroll, so the columns share its width, whatever they have on the screen. */
  .leaf :global(:is(col, th, td)) { width: auto !important; min-width: 0 !important }
}
