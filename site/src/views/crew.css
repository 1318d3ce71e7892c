.crew { grid-template-columns: minmax(0, 1fr) }
.actions { display: flex; justify-content: end; gap: 0.35rem }
strong { overflow-wrap: anywhere }
.crew :global(th:first-child) { min-width: 7.5rem }
