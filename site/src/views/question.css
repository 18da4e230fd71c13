.question {
  gap: 1rem;
  padding: clamp(1rem, 3vw, 1.75rem);
  border-top: 4px solid var(--primary);
  box-shadow: 0 8px 28px -18px rgb(0 0 0 / 0.35);
}

/* The least heights keep the buttons in one place from one conjecture to the next. */
.statement {
  min-height: 2.5em;
  font: 400 clamp(1.625rem, 3vw, 2.25rem) / 1.25 var(--font-serif);
  overflow-wrap: anywhere;
  animation: arrive 350ms ease-out;
}

.grounds { min-height: 2lh; color: var(--muted-foreground) }

.answers { display: flex; flex-wrap: wrap; gap: 0.5rem }

.answers button {
  flex: 1 1 auto;
  min-height: 3rem;
  border: 1px solid color-mix(in srgb, currentColor 35%, transparent);
  font-size: 1rem;
  font-weight: 600;
}

.answers button:hover { border-color: currentColor }
.proved { color: var(--success); background: var(--success-soft) }
.refuted { color: var(--destructive); background: var(--destructive-soft) }
.open { color: var(--warning); background: var(--warning-soft) }

.suspects p { font-size: 0.875rem; color: var(--muted-foreground) }
.suspects ul { display: flex; flex-wrap: wrap; gap: 0.375rem; max-height: 9.25rem; overflow-y: auto; margin: 0.25rem -0.25rem 0; padding: 0.25rem; list-style: none }
.suspects li { max-width: 100%; margin: 0 }
.suspects button { height: auto; font-size: 1rem; white-space: normal; overflow-wrap: anywhere }

.hint {
  display: flex;
  gap: 1rem;
  align-items: baseline;
  justify-content: space-between;
  min-height: 1.75rem;
  font-size: 0.875rem;
  color: var(--muted-foreground);
}

.hint b { color: var(--foreground) }
.hint button { flex: none; font-size: inherit }

@keyframes arrive {
  from { opacity: 0; translate: 0 0.5rem }
}

@media (prefers-reduced-motion: reduce) {
  .statement { animation: none }
}
