/* Only the properties scroll, so that a complaint and the buttons are always in sight. */
form { display: flex; flex-direction: column; gap: 0.875rem; max-height: calc(94dvh - 3.25rem) }
.wanted { margin: -0.5rem 0 0 }
.fields { display: grid; grid-template-columns: 2fr 3fr; gap: 0.75rem; align-items: end }

.choices { min-height: 8rem; overflow-y: auto; margin: 0; padding: 0; list-style: none }

.choices li {
  display: flex;
  gap: 0.75rem;
  align-items: center;
  margin: 0;
  padding: 0.2rem 0.25rem 0.2rem 0.75rem;
  border-left: 3px solid transparent;
}

.choices li + li { border-top: 1px solid var(--border) }
.choices li.unknown { border-left-color: var(--warning-mark) }
.choices .math { flex: 1; overflow-wrap: anywhere }
.choices small { text-align: end }
.segmented { flex: none }
.segmented button { min-width: 3rem }
.segmented [aria-pressed="true"] { opacity: 1; color: var(--primary-foreground); background: var(--primary) }
.segmented .no[aria-pressed="true"] { color: var(--background); background: var(--muted-foreground) }

.objections { display: grid; gap: 0.25rem }
.objections p { margin: 0 }
.objections .link { font-size: inherit }
