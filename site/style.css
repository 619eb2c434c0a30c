@import "stet/look";
@import "./styles/board.css";
@import "./styles/sheets.css";

@palette { color: #2b4a86; gray: warm }

:root {
  --font-heading: "Iowan Old Style", "Palatino Linotype", Palatino, Georgia, "Liberation Serif", serif;
  --table: light-dark(#f3eee3, #0f0d0b);

  /* A board is ink on paper in both themes, so that the picture is never a negative. */
  --paper: #fffdf8;
  --ink: #22304a;
  --orange: #ee7a12;
  --green: #1d8a57;
  --blue: #2563d9;
  --given: #6b2fb3;
}

html, body { background: var(--table) }
h1, h2 { font-family: var(--font-heading) }

.app {
  max-width: 78rem;
  margin-inline: auto;
  padding: 1rem 1.5rem 1.5rem;
}

.masthead {
  display: flex;
  flex-wrap: wrap;
  align-items: center;
  gap: 0.75rem;
  margin-bottom: 1rem;

  h1 { margin: 0; font-size: 1.6rem; line-height: 1.1 }
  p { margin: 0; font-size: 0.85rem }
  [role="tablist"] { margin-inline: auto }
  .row > button:not(.ghost) { border: 1px solid var(--border); background: var(--card) }
  [role="tab"] { font-size: 1rem }
}

/* A board leaves room for the warnings above it. */
.app:has(> .alert) .desk { --warnings-height: 3rem }
.app:has(> .alert + .alert) .desk { --warnings-height: 6rem }

[role="tabpanel"] { margin: 0; padding: 0 }

.screen {
  display: grid;
  grid-template-columns: minmax(0, 1fr) 21rem;
  align-items: start;
  gap: 1.25rem;

  > aside { display: grid; gap: 1rem }
}

/* The cards change during a stroke. If the page's size followed them, the grid would jump. */
.steady { align-content: start; min-height: 47rem }
html { scrollbar-gutter: stable }

.desk, aside > section {
  border: 1px solid var(--border);
  border-radius: 0.75rem;
  background: var(--card);
  box-shadow: 0 1px 3px rgb(60 40 0 / 7%);
}

.desk {
  overflow: hidden;

  > footer {
    padding: 0.55rem 1rem;
    border-top: 1px solid var(--border);
    color: var(--muted-foreground);
    font-size: 0.8rem;
    text-align: center;
  }
}

.toolbar {
  display: flex;
  flex-wrap: wrap;
  align-items: center;
  gap: 0.4rem 0.25rem;
  padding: 0.5rem 0.75rem;
  border-bottom: 1px solid var(--border);

  .divider { height: 1.25rem; margin-inline: 0.2rem; border-inline-start: 1px solid var(--border) }
  .plain-view { margin: 0 0.5rem; white-space: nowrap }
  .size { display: flex; align-items: center; gap: 0.35rem; margin-inline-start: auto }
  [aria-pressed="true"] { background: var(--primary); color: var(--primary-foreground) }

  .name {
    flex: 1 1 8rem;
    width: 8rem;
    margin-inline: 0.25rem;
    font: 600 1.1rem var(--font-heading);
  }
}

aside > section {
  display: grid;
  gap: 0.65rem;
  padding: 1rem 1.1rem;

  h2 { display: flex; align-items: center; gap: 0.5rem; margin: 0; font-size: 1.25rem }
  p { margin: 0 }
}

@media (max-width: 56rem) {
  .app { padding: 0.75rem 0.6rem }
  .masthead { gap: 0.4rem; margin-bottom: 0.6rem }
  .masthead h1 { font-size: 1.2rem }
  .masthead img { width: 1.75rem; height: 1.75rem }
  .masthead hgroup { flex: 1 }
  .masthead [role="tablist"] { order: 1; justify-content: space-around; width: 100% }
  .screen { grid-template-columns: minmax(0, 1fr); gap: 0.75rem }
  .toolbar .plain-view { order: 1 }
}

@media print {
  html, body { background: white; forced-color-adjust: none }
  .app { padding: 0 }
  .app > :not(.printout) { display: none }
}
