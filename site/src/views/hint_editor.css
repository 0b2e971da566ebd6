.hints { display: grid; grid-template-columns: minmax(0, 1fr); gap: 0.3rem }
.add { justify-self: start }

.ladder { gap: 0.4rem; min-height: 0 }
.ladder > :global(li) { padding: 0; border: 0 }

.hint { display: flex; flex: 1; flex-wrap: wrap; align-items: center; gap: 0.3rem 0.6rem; min-width: 0 }
textarea { flex: 1 1 14rem; min-width: 0; min-height: 0; resize: none }
.wait { display: flex; align-items: center; gap: 0.5rem }
.wait small { width: 5.4rem; line-height: 1.15 }

@media (width < 52rem) {
  .ladder { gap: 1.1rem }
}
