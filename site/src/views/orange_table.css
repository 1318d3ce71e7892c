.panel { grid-template-columns: minmax(0, 1fr) }
header h2 { margin-right: auto }

.second-look {
  display: grid;
  grid-template-columns: min(22rem, 100%, 55dvh);
  justify-content: center;
  gap: 0.5rem;
  text-align: center;
}
