.forecast { display: grid; gap: 0.25rem; overflow-wrap: anywhere }
.forecast p { margin: 0 }

/* A long list scrolls, so that the buttons stay in sight. */
.reversals { max-height: max(5rem, 94dvh - 40rem); overflow-y: auto; margin: 0; padding: 0; list-style: none }
.reversals li { margin: 0 }
