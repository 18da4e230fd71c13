.frame, .frame :global(.zoomable-frame) { background: none }

/* The padding leaves room for the zoom buttons. */
.canvas { width: 100%; padding-bottom: 2.5rem }
.map { display: block; max-width: 100%; margin-inline: auto }

.is-proved { --line: var(--success-mark); --dashes: none; --style: solid }
.is-open { --line: var(--warning-mark); --dashes: 0.1 5; --style: dotted }
.is-conjectured { --line: var(--input); --dashes: 4 4; --style: dashed }

.shaft { fill: none; stroke: var(--line); stroke-width: 2.25; stroke-dasharray: var(--dashes); stroke-linecap: round }
.is-conjectured .shaft { stroke-width: 1.25 }
.head { fill: var(--line) }

.node rect { fill: var(--wash, var(--muted)); stroke: var(--ink, var(--input)); transition: fill 300ms, stroke 300ms }
.node text { fill: var(--ink, var(--foreground)); font: 16px var(--font-serif) }

.legend { display: flex; gap: 0.875rem; margin: 0; padding: 0; list-style: none; font-size: 0.8125rem; color: var(--muted-foreground) }
.legend li { display: flex; gap: 0.35rem; align-items: center; margin: 0 }
.legend li::before { content: ""; width: 1.125rem; border-top: 2px var(--style) var(--line) }
