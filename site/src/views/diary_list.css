.diary { display: grid; gap: 0.4rem; padding: 0 }
li { display: flex; gap: 0.7rem; margin: 0 }
.when {
  flex: none;
  min-width: 3.4rem;
  padding-right: 0.6rem;
  border-right: 3px solid var(--tone, var(--border));
  color: var(--muted-foreground);
  font-variant-numeric: tabular-nums;
  text-align: right;
}
.is-hint { --tone: var(--lamp) }
.is-insight, .is-solved { --tone: var(--working) }
.is-legwork { --tone: var(--legwork) }
.is-note :last-child { font-style: italic }
