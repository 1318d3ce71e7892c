.drill {
  display: grid;
  grid-template-columns: minmax(0, 1fr) 23.5rem;
  align-items: start;
  gap: 1rem;
}

aside {
  display: grid;
  gap: 0.75rem;
}

@media (max-width: 56rem) {
  .drill { grid-template-columns: minmax(0, 1fr) }
}
