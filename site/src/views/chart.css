.chart {
  --zone: rgb(143 100 222 / 0.6);
  display: grid;
  grid-template-columns: auto minmax(0, 1fr);
  gap: 0.3rem 0.6rem;
  font-size: 0.85rem;
}

/* These match `top` and `row_height` in chart.stet. */
.rows {
  display: grid;
  grid-auto-rows: 40px;
  align-items: center;
  padding-top: 32px;
}

svg { width: 100%; overflow: visible }

.bin-row { fill: var(--muted) }
.correct { fill: var(--grade-ink); opacity: 0.2 }
.zone { fill: var(--zone) }
.limit { stroke: var(--foreground); stroke-dasharray: 3 3 }
.limit-label { fill: var(--muted-foreground) }
.own { stroke: var(--primary-text); stroke-width: 2.5 }
.own-label { fill: var(--primary-text); font-weight: 700 }

circle { fill: var(--foreground); stroke: var(--foreground); stroke-width: 1.3; opacity: 0.8 }
circle.spots { fill: var(--card) }

figcaption {
  grid-column: 1 / -1;
  display: flex;
  flex-wrap: wrap;
  gap: 0.1rem 1.25rem;
  color: var(--muted-foreground);
}

figcaption i {
  display: inline-block;
  width: 0.65rem;
  height: 0.65rem;
  margin-right: 0.35rem;
}

.key-dot { border: 1.3px solid var(--foreground); border-radius: 50%; background: var(--foreground) }
.key-spots { background: none }
figcaption .key-zone { width: 1.2rem; height: 7px; border-radius: 4px; background: var(--zone) }
