.references {
  display: grid;
  align-content: center;
  gap: 1.25rem;
  min-height: clamp(26rem, 100dvh - 8rem, 40.5rem);
  padding: 1.5rem clamp(0.5rem, 3vw, 2rem);
  border-radius: var(--radius-panel);
  color: var(--foreground);
  background: radial-gradient(ellipse at center, #1d4a3f, var(--belt) 75%);
  text-align: center;
}

h2 { font-size: clamp(1.3rem, 3vw, 1.8rem) }
header p { max-width: 34rem; margin: 0.4rem auto 0 }

.specimens {
  display: grid;
  grid-template-columns: repeat(3, minmax(0, 1fr));
}

footer {
  display: flex;
  flex-wrap: wrap;
  justify-content: center;
  gap: 0.75rem 1.5rem;
}

/* Three in a row would be too small on a phone, so the one at the limit goes above the others. */
@media (max-width: 34rem) {
  .references { gap: 0.75rem; padding-block: 1rem }
  .specimens { grid-template-columns: repeat(4, minmax(0, 4.5rem)); justify-content: center }
  .specimens > :global(*) { grid-column: span 2 }
  .specimens > :global(:nth-child(2)) { grid-area: 1 / 2 / auto / span 2 }
}
