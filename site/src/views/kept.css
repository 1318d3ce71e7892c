.kept { grid-template-columns: minmax(0, 1fr); gap: 0.2rem }
