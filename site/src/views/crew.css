.crew { grid-template-columns: minmax(0, 1fr) }
strong { overflow-wrap: anywhere }
.crew :global(th:first-child) { min-width: 7.5rem }
