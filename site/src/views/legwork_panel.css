.spell-name { font-size: 1.1rem }
.spell-length { font-size: 3.25rem; font-variant-numeric: tabular-nums; font-weight: 600; line-height: 1.1 }
.still { color: var(--lamp); font-size: 1.2rem; font-weight: 600 }

/* Each edge keeps its place, so that one's button never slides under a press meant for the other. */
.edges { display: grid; grid-template-columns: 4fr 3fr; gap: 0.75rem }
.edge { display: flex; flex-wrap: wrap; align-items: center; gap: 0.2rem 0.5rem; min-height: 2rem; font-variant-numeric: tabular-nums }

/* This has to outrank the panel's rule for all of its buttons. */
.edges .edge button.small { flex: none; min-height: 2rem; padding-inline: 0.6rem }

@media (width < 52rem) {
  .spell-length { font-size: 2.25rem }
  .edges .edge button.small { min-height: 2.5rem }
}
