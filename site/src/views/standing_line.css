.standing {
  display: flex;
  flex-wrap: wrap;
  align-items: baseline;
  gap: 0.1rem 0.5rem;
  margin-block: 0.25rem;
  white-space: normal;
}

.reasons { flex-basis: 100%; font-size: 0.9rem; color: var(--muted-foreground) }
