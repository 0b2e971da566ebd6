@import "stet/look";

@palette { color: #12706a; gray: warm }

:root {
  --font-heading: "Iowan Old Style", Charter, Georgia, "Liberation Serif", serif;
  --radius: 10px;
  --paper: light-dark(#f7f3ea, #141312);
  --working: light-dark(#23897f, #45b5a8);
  --stuck: light-dark(#cf4f2e, #ee7d5c);
  --legwork: light-dark(#2f68b0, #7fb2f0);
  --skip: light-dark(#7443c2, #b99bf2);
  --lamp: #ffc857;
  --night: #14302f;
}

@media screen {
  body { background: var(--paper) }
}

h1, h2, .brand { font-family: var(--font-heading); letter-spacing: -0.01em }
h1 { font-size: 2.1rem; line-height: 1.1 }
h2 { font-size: 1.45rem }
main { overflow-wrap: anywhere }
:where(main :is(h1, h2, h3, p, ol, ul)) { margin: 0 }
small { color: var(--muted-foreground) }

.eyebrow {
  color: var(--muted-foreground);
  font-size: 0.75rem;
  font-weight: 600;
  letter-spacing: 0.08em;
  text-transform: uppercase;
}

/* The main button on a dark panel. */
button.lamp {
  min-height: 2.9rem;
  padding-inline: 1.4rem;
  border-color: transparent;
  background: var(--lamp);
  color: #2b2004;
  font-size: 1rem;
  font-weight: 600;
}
button.lamp:hover:enabled { background: #ffd782 }

/* A white sheet on the paper. */
.leaf {
  --background: var(--card);
  --row-background: var(--card);
  display: grid;
  grid-template-columns: minmax(0, 1fr);
  gap: 1rem;
  padding: clamp(1rem, 2vw, 1.5rem);
  border: 1px solid var(--border);
  border-radius: 1.4rem;
  background: var(--card);
}
