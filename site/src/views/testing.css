.picker { display: flex; gap: 0.5rem; margin: -0.5rem -3px 0.9rem; padding: 3px; overflow-x: auto }
.picker button { flex: none; min-height: 2.5rem; padding-inline: 1rem; border-radius: 2rem }
.picker button[aria-pressed="true"] { border-color: var(--working); background: var(--selected); color: var(--primary-text) }
.puzzle-time { color: var(--muted-foreground); font-variant-numeric: tabular-nums; font-weight: 400 }
.running { width: 0.55rem; height: 0.55rem; border-radius: 50%; background: var(--working) }

.board {
  display: grid;
  grid-template-columns: minmax(0, 5fr) minmax(0, 7fr);
  align-items: start;
  gap: 1.5rem;
}

@media (width < 52rem) {
  header { gap: 0.4rem; margin-top: -0.75rem }
  h1 { font-size: 1.5rem }
  .picker { margin-block: -1rem 0.3rem }
  .board { grid-template-columns: minmax(0, 1fr); gap: 0.6rem }
}

/* Half of a third row shows, as a sign that a long hunt's list scrolls. */
@media (width >= 52rem) {
  .picker { flex-wrap: wrap; max-height: 7.5rem }
}
