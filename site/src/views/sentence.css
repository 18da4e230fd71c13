.as-premise { color: var(--premise); font-weight: 600 }
.as-conclusion { color: var(--conclusion); font-weight: 600 }
