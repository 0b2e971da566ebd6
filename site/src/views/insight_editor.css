.advice { max-width: none; padding-inline: 1.5rem }
.add { align-self: start; justify-self: start }

.insights { gap: 1rem }
.insights > :global(li) {
  --background: var(--card);
  align-items: start;
  padding: 1.1rem 1rem 1rem 0.5rem;
  border: 1px solid var(--border);
  border-radius: 1.4rem;
  background: var(--card);
}

.insight-fields { display: grid; flex: 1; grid-template-columns: minmax(0, 1fr); gap: 0.9rem; min-width: 0 }
.heading { display: flex; align-items: center; gap: 0.6rem }
.heading input { flex: 1; min-width: 0; font-size: 1.05rem; font-weight: 600 }
.numeral { flex: none; color: var(--primary-text); font: 700 1.5rem var(--font-heading) }
.needs { display: grid; grid-template-columns: minmax(0, 1fr); gap: 0.3rem }
