@import "stet/look";

@palette { color: #2b4c8c; gray: warm }

/* Each view's own styles are beside it in src/views. These are the ones that they share. */
:root {
  --font-serif: "Iowan Old Style", "Palatino Linotype", Palatino, Charter, "Liberation Serif", Georgia, serif;
  --font-heading: var(--font-serif);
  --radius: 8px;
  --paper: light-dark(#f7f4ed, #171614);
  --premise: light-dark(#1f4fa3, #9dbdf7);
  --premise-soft: light-dark(#e3ecfb, #1f2c45);
  --conclusion: light-dark(#8a2f8f, #e5a9e8);
  --conclusion-soft: light-dark(#f6e6f6, #3a2340);
  --refuted: light-dark(#c9604a, #d9806c);
}

html, body { background: var(--paper) }

.math { font-family: var(--font-serif); font-size: 1.125rem }

/* A property's part in a statement, or its verdict, has the same colors wherever it's shown. */
.as-premise { --ink: var(--premise); --wash: var(--premise-soft) }
.as-conclusion { --ink: var(--conclusion); --wash: var(--conclusion-soft) }
.as-proved { --ink: var(--success); --wash: var(--success-soft) }
.as-refuted { --ink: var(--muted-foreground); --wash: var(--secondary) }
.as-unsettled { --ink: var(--warning); --wash: var(--warning-soft) }

.eyebrow {
  margin: 0;
  font: 600 0.75rem/1.4 var(--font-sans);
  letter-spacing: 0.08em;
  text-transform: uppercase;
  color: var(--muted-foreground);
}

.workspace {
  display: grid;
  grid-template-columns: repeat(auto-fit, minmax(min(100%, 30rem), 1fr));
  gap: 1rem;
  align-items: start;
}

.panel {
  display: grid;
  grid-template-columns: minmax(0, 1fr);
  gap: 0.75rem;
  padding: 1.25rem;
  border: 1px solid var(--border);
  border-radius: 12px;
  background: var(--card);
}

.panel > header {
  display: flex;
  flex-wrap: wrap;
  gap: 0.5rem;
  align-items: center;
  justify-content: space-between;
}

.panel p { margin: 0 }

/* Its top stays put, so that the controls don't move when a message appears under them. */
.form-dialog {
  width: min(36rem, 100% - 1.5rem);
  max-width: none;
  max-height: 94dvh;
  margin: 3dvh auto auto;
  border-radius: 12px;
}

.form-dialog h2 { margin: 0; font: 600 1.5rem/1.2 var(--font-serif) }
.form-dialog .aside { margin-inline-end: auto }

@media (max-width: 40rem) {
  .panel { padding: 1rem }
}
