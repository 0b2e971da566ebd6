.reminder {
  padding: 0.25rem 0.8rem;
  border-radius: 1rem;
  background: var(--night);
  color: var(--lamp);
  font-variant-numeric: tabular-nums;
  text-decoration: none;
}
