.progress { display: grid; gap: 0.4rem }
.bar { display: flex; height: 0.625rem; overflow: hidden; border-radius: 1rem }
.bar div { flex-basis: 0; transition: flex-grow 600ms ease-out }
.bar .some { min-width: 3px }

.proved { background: var(--success-mark) }
.refuted { background: var(--refuted) }
.unsettled { background: light-dark(#d8d2c4, #4a463f) }

ul { display: flex; flex-wrap: wrap; gap: 0.125rem 1rem; margin: 0; padding: 0; list-style: none }
li { margin: 0 }
.progress li { font-size: 0.875rem; font-variant-numeric: tabular-nums }
.total, .more { color: var(--muted-foreground) }
i { display: inline-block; width: 0.6em; height: 0.6em; margin-inline-end: 0.4em; border-radius: 50% }

.latest:not(:has(.outcome)) { position: absolute }

.outcome {
  display: grid;
  gap: 0.4rem;
  padding: 0.75rem 1.25rem;
  border-radius: 12px;
  background: var(--warning-soft);
  --tone: var(--warning);
}

.outcome p { margin: 0 }
.outcome b { color: var(--tone) }
.by-proof { background: var(--success-soft); --tone: var(--success) }
.by-example { background: var(--destructive-soft); --tone: var(--destructive) }
.struck { align-items: baseline }
.struck .math { font-size: 1rem }
.struck .math::before { content: "✓ "; color: var(--success) }
.struck .is-refuted::before { content: "✗ "; color: var(--destructive) }

@media (prefers-reduced-motion: reduce) {
  .bar div { transition: none }
}
