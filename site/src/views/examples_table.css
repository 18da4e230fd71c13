.examples { max-height: 43rem; border: 0; --row-background: var(--card) }

/* A column of marks needs far less room than the table would give it. */
.examples :global(table.table-fixed) { table-layout: auto; width: 100%; min-width: 0 }
.examples :global(td) { position: relative; height: 2.25rem; padding-block: 0 }
.examples :global(th) { vertical-align: bottom; background: var(--card) }

.property { width: 2.5rem; min-width: 1.75rem; padding: 0.5rem 0; text-align: center }

.property span {
  display: inline-block;
  max-height: 9rem;
  overflow: hidden;
  text-overflow: ellipsis;
  writing-mode: vertical-rl;
  rotate: 180deg;
  font-size: 0.875rem;
  color: var(--ink, var(--foreground));
}

.property button { display: inline-block; width: 100%; text-align: center; vertical-align: bottom }
.property button:hover span { text-decoration: underline }

.examples th.property { background: var(--wash, var(--card)) }

/* The description gives way, so that it never pushes the marks out of sight. */
.example { display: flex; gap: 0.5rem; align-items: center; width: 100%; text-align: start; white-space: nowrap }
.example .name { max-width: 12rem; overflow: hidden; text-overflow: ellipsis }
.example small { flex: 1; contain: inline-size; overflow: hidden; text-overflow: ellipsis; font-size: 0.75rem }
.example:is(:hover, :focus-visible) .name { text-decoration: underline }

.mark { position: absolute; inset: 0; display: grid; place-items: center }
.mark.evidence { background: var(--wash) }

/* An answer is a large dot or a small one, in a ring if it's filled in. The key has samples. */
.mark::before, .sample::before { content: ""; width: 3px; height: 3px; border-radius: 50%; background: var(--input) }
.mark.has::before, .sample.has::before { width: 0.75rem; height: 0.75rem; background: var(--ink, var(--muted-foreground)) }
.filled-in::after { content: ""; position: absolute; inset: 0; width: 1.25rem; height: 1.25rem; margin: auto; border: 1px solid var(--ink, var(--muted-foreground)); border-radius: 50% }
.mark.unknown::before, .sample.unknown::before { content: "?" / ""; width: auto; height: auto; background: none; font: 700 0.875rem/1 var(--font-sans); color: var(--warning) }

.key { display: flex; flex-wrap: wrap; gap: 0.25rem 1.25rem; margin: 0; padding: 0; list-style: none; font-size: 0.8125rem; color: var(--muted-foreground) }
.key li { display: flex; gap: 0.25rem; align-items: center; margin: 0 }
.sample { position: relative; display: grid; place-items: center; width: 1.25rem; height: 1.25rem }

@media (max-width: 40rem) {
  .example small { display: none }
  .example .name { max-width: 8rem }
}

@media (forced-colors: active), print {
  .mark.has::before, .sample.has::before { border: 0.375rem solid }
}
