.source { --gap: 0.5rem; padding: 0 }
.source > :global(button) { align-self: start; justify-self: start }
textarea { min-height: 8rem; max-height: 16rem; font-family: ui-monospace, monospace; white-space: pre }
