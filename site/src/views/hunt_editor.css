.editor { display: grid; grid-template-columns: 18rem minmax(0, 1fr); align-items: start; gap: 1rem 1.5rem }
.alert { grid-column: 1 / -1; max-width: none }
.empty { max-width: none }

.choice { flex: 1; width: 100%; padding: 0.5rem 0.6rem; border-radius: 0.5rem; text-align: start }
.choice[aria-current] { background: var(--selected); color: var(--primary-text); font-weight: 600 }

.leaf.naming { grid-template-columns: 3fr 2fr auto; align-items: end }
input { width: 100% }

@media (width < 52rem) {
  .editor, .leaf.naming { grid-template-columns: minmax(0, 1fr) }
}
