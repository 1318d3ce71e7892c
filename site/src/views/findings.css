.findings { grid-template-columns: minmax(0, 1fr); gap: 1rem; padding-block: 1.25rem }

header {
  display: flex;
  flex-wrap: wrap;
  align-items: baseline;
  gap: 0 1rem;
}

h2 { font-size: 1.6rem }
.outdated { flex-basis: 100% }

.parts {
  display: grid;
  grid-template-columns: repeat(auto-fit, minmax(min(17rem, 100%), 1fr));
  gap: 1.25rem 2rem;
}

.habits, .part { display: grid; align-content: start; gap: 0.3rem }
.habits { gap: 1.25rem }

h3 {
  display: flex;
  align-items: center;
  gap: 0.6rem;
}

.part p { font-size: 0.93rem }

.pair {
  display: grid;
  grid-template-columns: repeat(2, minmax(0, 1fr));
  max-width: 22rem;
}
