.overview {
  display: grid;
  grid-template-columns: repeat(auto-fit, minmax(min(22rem, 100%), 1fr));
  gap: 1rem;
}

.advice { display: grid; gap: 0.8rem; margin: 0; padding: 0 }

.advice li {
  display: grid;
  margin: 0;
  padding-left: 0.8rem;
  border-left: 4px solid var(--tone);
}

.advice span { font-size: 0.93rem; color: var(--muted-foreground) }

.map {
  width: 100%;
  height: 19rem;
  border-radius: 0.5rem;
  background: var(--muted);
  font-size: 0.85rem;
  font-weight: 600;
}

.map text { fill: var(--muted-foreground) }
.map .lean-label { fill: var(--primary-text) }
.map .wobbly-label { fill: light-dark(#6a3fb5, #c4a8f5) }
.wobbly { fill: #7c4dd2; opacity: 0.1 }
.target { fill: var(--success-mark); opacity: 0.22 }
.axis { stroke: var(--input); stroke-dasharray: 3 3 }

.marker.scar { color: light-dark(#7a4a22, #dcae80) }
.marker.green { color: light-dark(#3d6f12, #a4d467) }
.marker.shape { color: light-dark(#33475b, #b3c7dc) }
.marker line { stroke: currentColor; stroke-width: 3; stroke-linecap: round; opacity: 0.45 }
.marker circle { fill: currentColor; stroke: currentColor; stroke-width: 1.5 }
.marker text { fill: var(--card); font-size: 11px }
.marker.local circle { fill: var(--card) }
.marker.local text { fill: currentColor }

.key { font-size: 0.85rem }
