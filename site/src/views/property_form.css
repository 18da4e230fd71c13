/* Only the examples scroll, so that the buttons are always in sight. */
.holders { max-height: max(8rem, 94dvh - 24rem); overflow-y: auto; margin: 0; padding: 0; list-style: none }
.holders li { display: flex; gap: 0.75rem; align-items: center; margin: 0; padding: 0.2rem 0.25rem }
.holders li + li { border-top: 1px solid var(--border) }
.holders .math { flex: 1; overflow-wrap: anywhere }
.segmented { flex: none }
.segmented button { flex: none; min-width: 3rem }
.segmented .is-yes[aria-pressed="true"] { color: var(--primary-foreground); background: var(--primary) }
.segmented .is-no[aria-pressed="true"] { color: var(--background); background: var(--muted-foreground) }

.replacements { max-height: 16rem; overflow-y: auto; margin: 0; overflow-wrap: anywhere }
form > p { margin: 0 }
