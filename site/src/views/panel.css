.panel {
  --muted-foreground: #a9c4c1;
  display: grid;
  grid-template-columns: minmax(0, 1fr);
  gap: 0.75rem;
  padding: 1.25rem 1.5rem;
  border-radius: 1.4rem;
  outline: none;
  background: var(--night);
}

/* The rules with :global give the panel's parts one look, whichever file draws them. */
.panel > :global(*) { margin: 0 }
.panel :global(button:not(.lamp)) { min-height: 2.9rem; padding-inline: 1rem; border-color: #fff3; background: #ffffff0d }
.panel :global(button:not(.lamp):hover) { background: #fff2 }

.top { display: flex; align-items: center; justify-content: space-between; gap: 1rem; min-height: 2.9rem }
.top button { flex: none }

.mood { display: flex; align-items: center; gap: 0.5rem; color: var(--muted-foreground); font-weight: 600 }
.mood::before { content: ""; width: 0.6rem; height: 0.6rem; border-radius: 50%; background: currentColor }
.mood.working, .mood.solved { color: #7fe0cf }
.mood.legwork { color: #a5cdff }
.mood.stuck { color: #ff9f80 }

.face { display: grid; place-items: center; align-content: center; gap: 1.1rem; min-height: 18.5rem; text-align: center }
.face :global(.message) { display: grid; gap: 0.75rem; width: 100% }
.face :global(.message button) { white-space: normal }

/* The countdown stays in sight beside a long list of insights. */
@media (width >= 52rem) and (height >= 44rem) {
  .panel { position: sticky; top: 4.25rem }
}

/* On a phone the panel shrinks, to leave room for the insights. */
@media (width < 52rem) {
  .panel { gap: 0.4rem; padding: 0.75rem }
  .panel :global(button:not(.lamp)), .top { min-height: 2.5rem }
  .face { display: flex; justify-content: center; min-height: 8rem }
  .face :global(.message) { gap: 0.4rem }
}
