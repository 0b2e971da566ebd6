.start {
  display: grid;
  grid-template-columns: minmax(0, 1.25fr) minmax(0, 1fr);
  align-items: center;
  gap: 2rem 5rem;
  padding-block: 7vh;
}

.pitch { display: grid; gap: 1.1rem }
h1 { font-size: clamp(2.2rem, 4.6vw, 3.6rem); line-height: 1.04 }
h1 em { display: block; color: var(--primary-text); font-weight: 400 }
.lead { max-width: 32rem; color: var(--muted-foreground); font-size: 1.2rem }

.steps { display: grid; gap: 1.2rem; margin-top: 1rem; padding: 0; font-size: 1rem }
.steps li { display: flex; align-items: center; gap: 1rem; margin: 0; color: var(--muted-foreground) }
.steps b { display: block; color: var(--foreground) }
.steps :global(svg) {
  flex: none;
  width: 2.8rem;
  height: 2.8rem;
  padding: 0.7rem;
  border-radius: 0.8rem;
  background: color-mix(in srgb, var(--working) 14%, transparent);
  color: var(--primary-text);
}

.ticket {
  display: grid;
  gap: 1.2rem;
  max-width: none;
  padding: clamp(1.25rem, 3vw, 2.2rem);
  border-radius: 1.4rem;
  background: var(--night);
  box-shadow: 0 1.5rem 3rem -1.5rem #0b1f1eaa;
}
.ticket h2 { font-size: 2rem }
.ticket button { justify-self: stretch }
.ticket input { min-height: 2.7rem; background: #0003 }
.aside { text-align: center }
.aside :is(a, button) { color: var(--lamp); font-weight: 400; text-decoration: underline }

.lineup { padding: 0; border-top: 1px dashed #fff3 }
.lineup li {
  display: flex;
  align-items: baseline;
  justify-content: space-between;
  gap: 1rem;
  margin: 0;
  padding-block: 0.7rem;
  border-bottom: 1px dashed #fff3;
}
.lineup small { flex: none }

@media (width < 52rem) {
  .start { grid-template-columns: minmax(0, 1fr); padding-block: 0 }
}
