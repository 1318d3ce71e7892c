h2:focus { outline: none }

.present { display: flex; align-items: baseline; gap: 0.5rem }
.present > span { flex: none }

.outcome strong { font: 700 1.8rem/1.2 var(--font-heading); margin-right: 0.3rem }

dd small { font-size: 1rem; font-weight: 400 }

.signature { display: none }

/* On paper it's one sheet, so it keeps the words and leaves the pictures. style.css hides the rest. */
@media print {
  .result { gap: 0.5rem; line-height: 1.3 }
  .buttons, .not-right { display: none }
  .result :global(:is(.standing > :not(.tag), .chart, .pair)) { display: none }
  .present, .present :global(.tag) { font-size: 1.3rem }

  .result :global(.panel) { gap: 0.25rem; padding: 0.4rem 0 0; border-width: 1px 0 0; border-radius: 0 }
  .result :global(.panel h2) { font-size: 1.2rem }
  .result :global(.advice) { grid-template-columns: 1fr 1fr; gap: 0.3rem 1rem }
  .result :global(.parts) { grid-template-columns: 1fr 1fr; gap: 0.25rem 1rem }
  .result :global(.habits) { display: contents }
  .result :global(.part) { gap: 0 }
  .result :global(.part h3) { font-size: 1rem }

  .signature { display: block; width: 60%; margin-top: 3rem; padding-top: 0.2rem; border-top: 1px solid }
}
