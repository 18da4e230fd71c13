.masthead { display: flex; flex-wrap: wrap; gap: 0.75rem; align-items: center; justify-content: space-between }
h1 { margin: 0; font-size: clamp(1.375rem, 5vw, 1.75rem); font-weight: 600; letter-spacing: -0.01em }
h1 i { font-weight: 400; color: var(--muted-foreground) }
hgroup p { margin: 0; color: var(--muted-foreground) }
.tools { display: flex; gap: 0.25rem; align-items: center; max-width: 100% }
.subject { min-width: 0; max-width: 22rem; min-height: 2.375rem; margin-inline-end: 0.25rem; flex-shrink: 1 }
.subject span { overflow: hidden; text-overflow: ellipsis; white-space: nowrap }
