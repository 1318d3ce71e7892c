.defect {
  padding-top: 0.45rem;
  border-top: 1px solid var(--border);
}

h3 { font-size: 1.05rem }

dl {
  display: grid;
  grid-template-columns: repeat(3, 1fr);
  gap: 0.25rem;
  margin: 0;
}

dt { font-size: 0.78rem; font-weight: 400; color: var(--muted-foreground) }
dd { margin: 0 }

/* A fourth column wouldn't fit a phone. */
.spots { grid-column: 1 / -1; display: flex; align-items: baseline; gap: 0.5rem }

p { font-size: 0.85rem; line-height: 1.35 }
