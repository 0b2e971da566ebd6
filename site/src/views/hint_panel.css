.panel {
  --muted-foreground: #a9c4c1;
  display: grid;
  grid-template-columns: minmax(0, 1fr);
  gap: 0.75rem;
  padding: 1.25rem 1.5rem;
  border-radius: 1.4rem;
  outline: none;
  background: var(--night);
}
.panel > * { margin: 0 }
.panel button:not(.lamp) { min-height: 2.9rem; padding-inline: 1rem; border-color: #fff3; background: #ffffff0d }
.panel button:not(.lamp):hover { background: #fff2 }

.top, .bottom { display: flex; align-items: center; justify-content: space-between; gap: 1rem; min-height: 2.9rem }
.bottom { padding-top: 1rem; border-top: 1px dashed #fff3 }
.top button, .bottom button { flex: none }
.answer { font-family: var(--font-mono, monospace); font-size: 1.05rem; letter-spacing: 0.15em }

/* Each edge keeps its place, so that one's button never slides under a press meant for the other. */
.edges { display: grid; grid-template-columns: 4fr 3fr; gap: 0.75rem }
.edge { display: flex; flex-wrap: wrap; align-items: center; gap: 0.2rem 0.5rem; min-height: 2rem; font-variant-numeric: tabular-nums }
.panel .edge button { flex: none; min-height: 2rem; padding-inline: 0.6rem }

.mood { display: flex; align-items: center; gap: 0.5rem; color: var(--muted-foreground); font-weight: 600 }
.mood::before { content: ""; width: 0.6rem; height: 0.6rem; border-radius: 50%; background: currentColor }
.mood.working, .mood.solved { color: #7fe0cf }
.mood.legwork { color: #a5cdff }
.mood.stuck { color: #ff9f80 }

.face { display: grid; place-items: center; align-content: center; gap: 1.1rem; min-height: 18.5rem; text-align: center }
.subject { line-height: 1.2 }
.message, .choices { display: grid; gap: 0.75rem; width: 100% }
.message button { white-space: normal }
.spell-name { font-size: 1.1rem }
.spell-length { font-size: 3.25rem; font-variant-numeric: tabular-nums; font-weight: 600; line-height: 1.1 }
.still { color: var(--lamp); font-size: 1.2rem; font-weight: 600 }
.asked { color: var(--lamp) }
.cheer { color: var(--lamp); font-size: 3.5rem }

.dial { display: grid; place-items: center; width: 14rem; container-type: inline-size }
.dial > * { grid-area: 1 / 1 }
.dial svg { width: 100%; rotate: -90deg; fill: none }
.ticks { stroke: #fff4; stroke-dasharray: 0.12 0.88; stroke-width: 2.5 }
.track { stroke: #fff2; stroke-width: 4 }
.arc { stroke: var(--lamp); stroke-linecap: round; stroke-width: 4 }
.is-stopped .arc { stroke: #6f8f8c }
.countdown { display: block; font-size: 21cqi; font-variant-numeric: tabular-nums; font-weight: 600; line-height: 1.1 }

blockquote {
  margin: 0.25rem 0;
  padding: 1.5rem 1.25rem;
  border: 0;
  border-radius: 0.6rem;
  background: #fff6dd;
  box-shadow: 0 0 2.5rem #ffc85755;
  color: #2b2004;
  font: 1.5rem / 1.25 var(--font-heading);
  white-space: pre-line;
}

@media (prefers-reduced-motion: no-preference) {
  blockquote { animation: unseal 0.35s ease-out }
}
@keyframes unseal { from { opacity: 0; scale: 0.92 } }

/* The countdown stays in sight beside a long list of insights. */
@media (width >= 52rem) and (height >= 44rem) {
  .panel { position: sticky; top: 4.25rem }
}

/* On a phone the dial and the hint shrink, to leave room for the insights. */
@media (width < 52rem) {
  .panel { gap: 0.4rem; padding: 0.75rem }
  .panel button:not(.lamp), .top { min-height: 2.5rem }
  .bottom { padding-top: 0.4rem }
  .message { gap: 0.4rem }
  .choices { grid-template-columns: 1fr 1fr; gap: 0.4rem }
  .choices button { padding: 0 0.5rem; font-size: 0.9rem; line-height: 1.2 }
  blockquote { margin: 0; padding: 0.5rem 0.75rem; font-size: 1.15rem }
  .spell-length { font-size: 2.25rem }
  .face { display: flex; justify-content: center; min-height: 8rem }
  .dial { flex: none; width: 8rem }
  .dial small { display: block; font-size: 0.65rem }
  .caption { text-align: start }
  .subject { font-size: 1.2rem }
}
