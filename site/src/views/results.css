.results { gap: 1.75rem; padding: clamp(1rem, 3vw, 2rem) }
.results > header { gap: 1rem; align-items: start }
hgroup { flex: 1 1 24rem }
h2 { margin: 0.125rem 0 0.25rem; font: 600 2.25rem/1.15 var(--font-serif); overflow-wrap: anywhere }
.conventions { max-width: 44rem; overflow-wrap: anywhere }
.standing { max-width: 44rem; color: var(--muted-foreground) }

.lists { display: grid; grid-template-columns: repeat(auto-fit, minmax(min(100%, 17rem), 1fr)); gap: 2rem }
.last { display: grid; grid-template-columns: minmax(0, 1fr); gap: 2rem; align-content: start }
section { padding-top: 0.75rem; border-top: 3px solid var(--tone) }
.implications { --tone: var(--success-mark) }
.witnesses { --tone: var(--refuted) }
.open { --tone: var(--warning-mark) }
.gaps { --tone: var(--input) }

h3 { display: flex; justify-content: space-between; margin: 0; font: 600 1.25rem/1.4 var(--font-serif) }
h3 span { font-weight: 400; color: var(--muted-foreground) }
section > p { font-size: 0.875rem; color: var(--muted-foreground) }

ul { margin: 0.75rem 0 0; padding: 0; list-style: none }
li { display: grid; margin: 0; padding: 0.4rem 0; border-top: 1px solid var(--border); overflow-wrap: anywhere; break-inside: avoid }
li .math { line-height: 1.35 }
small { color: var(--muted-foreground) }
.link { justify-self: start; font-size: 0.8125rem }

@media print {
  button { display: none }
}
