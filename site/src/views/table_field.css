.table-field { --gap: 0.5rem }
.table-field > :global(button) { align-self: start; justify-self: start }
textarea { min-height: 8rem; max-height: 16rem; font-family: ui-monospace, monospace; white-space: pre }
