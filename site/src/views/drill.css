.drill {
  display: grid;
  grid-template-columns: minmax(0, 1fr) 23.5rem;
  align-items: start;
  gap: 1rem;
  overflow-anchor: none;  /* Or a phone scrolls to keep up with the panel, as references push it down. */
}

aside {
  display: grid;
  gap: 0.75rem;
}

.welcome { gap: 1rem; padding-block: 1.4rem }
.welcome h2 { font-size: 1.55rem }

.allowances { margin: 0; padding: 0; border-top: 1px solid var(--border) }

.allowances li {
  display: grid;
  grid-template-columns: 3.6rem 1fr 1fr;
  margin: 0;
  padding: 0.45rem 0;
  border-bottom: 1px solid var(--border);
}

@media (max-width: 56rem) {
  .drill { grid-template-columns: minmax(0, 1fr) }
}
