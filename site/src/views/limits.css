.defects {
  display: grid;
  grid-template-columns: repeat(auto-fit, minmax(min(19rem, 100%), 1fr));
  gap: 1rem;
}

.panel { gap: 0.9rem }
h3 { font-size: 1.3rem }
.panel p { font-size: 0.9rem }

.pair {
  display: grid;
  grid-template-columns: repeat(2, minmax(0, 1fr));
  margin-inline: -0.6rem;
}

.exam-settings { gap: 0.4rem }
