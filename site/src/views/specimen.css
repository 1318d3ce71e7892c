figure { min-width: 0 }

figcaption {
  display: grid;
  justify-items: center;
  font-size: 0.87rem;
  line-height: 1.35;
  color: var(--muted-foreground);
  text-align: center;
}

strong { font-size: 1rem; color: var(--foreground) }
