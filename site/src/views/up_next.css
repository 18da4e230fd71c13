ol { margin: 0 -0.5rem; padding: 0; list-style: none }
li { margin: 0 }
li button { width: 100%; padding: 0.25rem 0.5rem; border-radius: 6px; text-align: start }
li button:hover { background: var(--secondary) }
.link { justify-self: start; font-size: 0.875rem }
