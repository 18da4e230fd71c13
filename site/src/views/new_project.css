.source { --gap: 0.5rem; padding: 0 }
.source > :global(button) { align-self: start; justify-self: start }
.fields { display: grid; grid-template-columns: 3fr 2fr; gap: 0.75rem; align-items: end; margin-bottom: 0.5rem }
textarea { min-height: 8rem; max-height: 16rem; font-family: ui-monospace, monospace; white-space: pre }
