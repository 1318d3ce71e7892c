.orange {
  aspect-ratio: 1;
  border-radius: 50%;
  cursor: grab;
  touch-action: pan-y;  /* A page full of oranges still has to scroll. */
  user-select: none;
}

.orange.on-belt { touch-action: none }
.orange:active { cursor: grabbing }

canvas {
  display: block;
  width: 100%;
  height: 100%;
  filter: drop-shadow(0 0.5rem 0.5rem rgb(0 0 0 / 0.35));
}

@media (prefers-reduced-motion: no-preference) {
  .on-belt canvas { animation: arrive 280ms ease-out }
}

@keyframes arrive {
  from { opacity: 0; transform: translateY(-35%) scale(0.9) }
}
