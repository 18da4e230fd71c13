h2 { margin: 0 0 -0.5rem; font: 600 1.5rem/1.2 var(--font-serif) }
ul { display: grid; grid-template-columns: minmax(0, max-content) max-content minmax(5rem, 1fr); margin: 0; padding: 0; list-style: none }

li {
  display: grid;
  grid-column: 1 / -1;
  grid-template-columns: subgrid;
  grid-template-rows: minmax(2.5625rem, auto);
  gap: 0 clamp(0.5rem, 2vw, 1.25rem);
  align-items: center;
  margin: 0;
  border-top: 1px solid var(--border);
}

.existence { border-top-color: var(--input); font-style: italic }
.existence :not(.math) { font-style: normal }
label { align-items: center; overflow-wrap: anywhere }
small { color: var(--muted-foreground); overflow-wrap: anywhere }
li .note { grid-column: 2 / -1; margin-bottom: 0.5rem; font-size: 0.875rem; font-style: italic; overflow-wrap: anywhere; contain: inline-size }
.link { font-size: inherit }

.verdict {
  width: 5.75rem;
  padding-block: 0.125rem;
  border-radius: 1rem;
  font-size: 0.8125rem;
  font-weight: 600;
  text-align: center;
  color: var(--ink);
  background: var(--wash);
}
