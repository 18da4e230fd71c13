.source { --gap: 0.5rem; padding: 0 }
.source > :global(button) { align-self: start; justify-self: start }
