.map { display: grid; grid-template-columns: clamp(1.75rem, 6vw, 4rem) minmax(0, 1fr) }
.links { position: relative }
.links svg { position: absolute; width: 100%; height: 100%; overflow: visible }
path { fill: none; stroke: var(--input); stroke-dasharray: 3 4; stroke-width: 1.5; vector-effect: non-scaling-stroke }
path.is-met { stroke: var(--working); stroke-dasharray: none; stroke-width: 2.5 }

ol { display: grid; grid-auto-rows: 1fr; margin: 0; padding: 0 }

.insight {
  --tone: var(--working);
  position: relative;
  display: flex;
  align-items: center;
  gap: 0.5rem;
  min-height: 4.6rem;
  margin-block: 0.3rem;
  padding: 0.6rem 1rem;
  border: 1.5px dashed var(--border);
  border-radius: 0.9rem;
  transition: background 0.2s, border-color 0.2s;
}
.insight:hover { background: var(--muted) }
.insight:has(input:focus-visible) { outline: 2px solid var(--ring); outline-offset: 2px }
.is-ahead, .is-skipped { --tone: var(--skip) }
.insight.is-open { border: 1.5px solid var(--tone) }
.insight.is-reached { border-color: transparent; background: color-mix(in srgb, var(--tone) 11%, transparent) }
.is-locked b, .is-skipped b { color: var(--muted-foreground); font-weight: 400 }
.is-ahead .standing, .is-skipped .standing { color: var(--skip) }

/* The checkbox covers its whole row, since the moderator's attention is on the room. */
label { display: flex; flex: 1; align-items: center; gap: 0.9rem; min-width: 0 }
input { position: absolute; inset: 0; width: 100%; height: 100%; margin: 0; opacity: 0; cursor: pointer }
button { position: relative; flex: none; color: var(--muted-foreground) }
.ask { min-height: 2.75rem; color: var(--foreground) }
.ask[aria-pressed="true"] { border-color: transparent; background: var(--lamp); color: #2b2004 }

.node {
  display: grid;
  flex: none;
  place-items: center;
  width: 2.1rem;
  height: 2.1rem;
  border: 1.5px solid var(--input);
  border-radius: 0.6rem;
  color: var(--muted-foreground);
}
.is-open .node { border-color: var(--tone); color: var(--primary-text) }
.is-reached .node { border-color: var(--tone); background: var(--tone); color: var(--card); font-size: 1.1rem }

.words { display: grid }
.words b { font-size: 1.05rem; line-height: 1.25 }
.standing { font-variant-numeric: tabular-nums; font-weight: 400 }

.bulbs { display: flex; flex-wrap: wrap; justify-content: end; width: 3.4rem; color: var(--input) }
.is-given { color: var(--warning) }
.is-given :global(svg) { fill: var(--lamp) }

@media (width < 52rem) {
  .leaf { gap: 0.3rem; padding-top: 0.6rem }
  .leaf > * { margin-block: 0 }
  h2 { font-size: 1.1rem }
  .insight { gap: 0.2rem; padding-inline: 0.6rem }
  label { gap: 0.6rem }
  .words b { font-size: 0.95rem }
  .ask { width: 3.25rem; padding: 0; font-size: 0.8rem; line-height: 1.15; white-space: normal }
  .bulbs { width: 1.1rem }

  /* A thumb that just misses the button would otherwise tick the insight. */
  .ask::after { content: ""; position: absolute; inset: -0.9rem -1.9rem -0.9rem -0.2rem }
}
