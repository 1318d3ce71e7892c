.defects {
  display: grid;
  grid-template-columns: repeat(auto-fit, minmax(min(19rem, 100%), 1fr));
  gap: 1rem;
}

.panel { gap: 0.9rem }
h3 { font-size: 1.3rem }
.panel p { font-size: 0.9rem }

.pair {
  display: grid;
  grid-template-columns: repeat(2, minmax(0, 1fr));
  margin-inline: -0.6rem;
}

.exam-settings { gap: 0.4rem }

.changes { flex-basis: 100% }
.changes ul { margin: 0.2rem 0 0; padding-left: 1.2rem; list-style: disc }
.changes li { margin: 0 }

/* It comes last, so that it doesn't move a slider as it appears, and has its own room at the foot. */
.unsaved {
  position: sticky;
  bottom: 0.75rem;
  z-index: 5;
  width: fit-content;
  margin: 1rem 0 0 auto;
  padding: 0.4rem 1.1rem;
  border-radius: 2rem;
  color: var(--paper);
  background: var(--foreground);
  font-weight: 600;
}

/* This puts it on every sheet. */
@media print {
  .unsaved { position: fixed; right: 0; color: inherit; background: var(--card); border: 1px solid }
}
