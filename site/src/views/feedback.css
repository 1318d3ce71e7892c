header {
  display: flex;
  align-items: center;
  gap: 0.6rem;
}

.thumbnail {
  flex: 0 0 5.5rem;
  margin: -0.4rem 0 -0.2rem -0.5rem;
}

h2 {
  display: flex;
  align-items: center;
  gap: 0.35rem;
}

header p { font-size: 0.85rem; line-height: 1.35 }

ul {
  display: grid;
  gap: 0.35rem;
  margin: 0;
  padding: 0;
}

li {
  display: grid;
  grid-template-columns: 3rem 1fr 3rem 3.2rem;
  align-items: center;
  gap: 0.6rem;
  margin: 0;
  font-size: 0.93rem;
  font-weight: 600;
}

li.faint { font-weight: 400; color: var(--muted-foreground) }
li.faint .grade { color: inherit }
li.faint .meter { opacity: 0.4 }
.number { text-align: right }

.meter {
  position: relative;
  display: flex;
  height: 0.5rem;
}

.meter i { background: var(--grade-ink); opacity: 0.55 }

.meter b {
  position: absolute;
  top: -0.25rem;
  width: 3px;
  height: 1rem;
  margin-left: -1.5px;
  border-radius: 2px;
  background: var(--foreground);
}
