h2:focus { outline: none }

.outcome strong { font: 700 1.8rem/1.2 var(--font-heading); margin-right: 0.3rem }

dl {
  display: flex;
  flex-wrap: wrap;
  gap: 0.5rem clamp(1rem, 4vw, 3rem);
  margin: 0;
}

dt { font-size: 0.85rem; font-weight: 400; color: var(--muted-foreground) }
dd { margin: 0; font: 700 1.8rem/1.2 var(--font-heading) }
dd small { font-size: 1rem; font-weight: 400 }
