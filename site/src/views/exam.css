.briefing {
  display: grid;
  grid-template-columns: minmax(0, 1fr) 23.5rem;
  gap: 1rem;
}

.rules { display: grid; gap: 0.4rem; margin: 0; padding-left: 1.2rem; list-style: disc }
.rules li { margin: 0 }
.start { justify-self: start; min-width: 9rem; margin-top: 0.5rem }

.sitting { max-width: 48rem; margin: 0 auto; padding-top: 1.25rem }

.clock {
  position: absolute;
  inset: 0.9rem 1.1rem auto;
  z-index: 1;
  display: grid;
  grid-template-columns: 1fr auto 1fr;
  align-items: center;
  font-size: 1.1rem;
  font-variant-numeric: tabular-nums;
  pointer-events: none;
}

.stop {
  justify-self: end;
  width: auto;
  font-size: 0.9rem;
  text-decoration: underline;
  pointer-events: auto;
}

@media (max-width: 56rem) {
  .briefing { grid-template-columns: minmax(0, 1fr) }
}
