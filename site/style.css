@import "stet/look";

@palette { color: #d95f02; gray: warm }

:root {
  --font-heading: "Iowan Old Style", "Palatino Linotype", Palatino, Georgia, "Liberation Serif", serif;
  --font-size: 15px;
  --radius-panel: 1rem;
  --paper: light-dark(#fbf5e9, #171512);
  --belt: #10302a;
}

/* Each grade has one color everywhere: a fill to go behind white, and an ink for text and marks. */
.grade-export { --grade-fill: #1f6596; --grade-ink: light-dark(#1f6596, #7cbcec) }
.grade-local { --grade-fill: #96650a; --grade-ink: light-dark(#8d5e06, #e6b955) }
.grade-juice { --grade-fill: #9c3562; --grade-ink: light-dark(#9c3562, #ee94ba) }

html, body { background: var(--paper) }

h1, h2, h3, p, figure { margin: 0 }
h2, h3 { font-family: var(--font-heading); font-weight: 700 }
h2 { font-size: 1.35rem }
h3 { font-size: 1.1rem }

.page {
  max-width: 74rem;
  margin: 0 auto;
  padding: 0 1.25rem 2rem;
}

.panel {
  display: grid;
  align-content: start;
  gap: 0.6rem;
  padding: 1rem 1.15rem;
  border: 1px solid var(--border);
  border-radius: var(--radius-panel);
  background: var(--card);
}

.panel tr { --row-background: var(--card) }
.panel th { background: var(--card) }

/* A fitted table wraps its headings, and doesn't cut them short or push its buttons out of sight.
   On a narrower screen its rows are cards. */
@media (width > 48rem) {
  .fitted table { table-layout: auto; min-width: 0 }
  .fitted :is(th, td):not(:first-child, :last-child) { padding-inline: min(0.8vw, 0.75rem) }
  .fitted th { padding-block: 0.3rem }
  .fitted th * { height: auto; white-space: normal; text-align: inherit }
}

.fitted .actions { display: flex; justify-content: end; gap: 0.35rem }

/* The large numbers at the top of a report or a result. */
.figures {
  display: flex;
  flex-wrap: wrap;
  gap: 0.5rem clamp(1rem, 4vw, 3rem);
  margin: 0;
}

.figures dt { font-size: 0.85rem; font-weight: 400; color: var(--muted-foreground) }
.figures dd { margin: 0; font: 700 1.8rem/1.2 var(--font-heading) }

.grade { color: var(--grade-ink); font-weight: 600 }

/* A finding's tone says what kind of trouble it is. Leaning and wobbling never share a color. */
.tone-waiting { --tone: var(--muted-foreground); --tone-soft: transparent }
.tone-unsure { --tone: var(--muted-foreground); --tone-soft: var(--secondary) }
.tone-good { --tone: var(--success); --tone-soft: var(--success-soft) }
.tone-leaning { --tone: var(--primary-text); --tone-soft: light-dark(#ffe9d2, #43260e) }
.tone-wobbling { --tone: light-dark(#6a3fb5, #c4a8f5); --tone-soft: light-dark(#eee6fc, #322650) }
.tone-failed { --tone: var(--destructive); --tone-soft: var(--destructive-soft) }

.tag {
  display: inline-block;
  padding: 0 0.5rem;
  border: 1px solid transparent;
  border-radius: 1rem;
  color: var(--tone);
  background: var(--tone-soft);
  font: 600 0.8rem/1.6 var(--font-sans);
  letter-spacing: 0;
  white-space: nowrap;
}

.tag.tone-waiting { border: 1px dashed var(--input); font-weight: 400 }
.tag.tone-unsure { font-weight: 400 }

.screen { display: grid; grid-template-columns: minmax(0, 1fr); gap: 1rem }

.screen > header {
  display: flex;
  flex-wrap: wrap;
  align-items: end;
  justify-content: space-between;
  gap: 0.75rem 2rem;
  padding-top: 0.5rem;
}

.screen > header h2 { font-size: 1.8rem }
.screen > header p { max-width: 42rem; color: var(--muted-foreground) }

main > .alert { margin-bottom: 1rem }

[role="tabpanel"] { padding: 0 }

.masthead {
  display: flex;
  flex-wrap: wrap;
  align-items: center;
  gap: 0.25rem 2rem;
  padding: 1rem 0;
}

.masthead h1 { font-size: 1.6rem }
.masthead .who { margin-left: auto; max-width: 12rem }
.masthead .who span { overflow: hidden; text-overflow: ellipsis; white-space: nowrap }
.masthead em { color: var(--primary-text) }

@media (max-width: 40rem) {
  .page { padding-inline: 0.75rem }
  .masthead { display: grid; grid-template-columns: auto minmax(0, 1fr); gap: 0 0.5rem; padding: 0.5rem 0 0.75rem }
  .masthead .who { max-width: 100% }
  .masthead [role="tablist"] { grid-area: 2 / 1 / auto / -1 }
  .masthead h1 { font-size: 1.25rem }
}

/* A test's result prints by itself. */
@media print {
  :root:has(.result) { font-size: 11px; --font-size: 11px; --paper: white; --card: white }
  .page:has(.result) { padding: 0 }
  .page:has(.result) :is(.masthead, main > .alert) { display: none }
}
