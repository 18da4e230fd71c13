ul { margin: 0; padding: 0; list-style: none }
li { display: grid; grid-template-columns: 5.25rem 1fr auto; gap: 0.5rem; align-items: baseline; margin: 0; padding-block: 0.125rem }
li div { display: grid; overflow-wrap: anywhere }
.tag { font-size: 0.8125rem; font-weight: 600 }
button { color: var(--muted-foreground) }
