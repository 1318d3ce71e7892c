.kept { grid-template-columns: minmax(0, 1fr); gap: 0.2rem }
.actions { display: flex; justify-content: end; gap: 0.35rem }
