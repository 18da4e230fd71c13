/* Only the forecast scrolls, so that the buttons are always in sight. */
form { display: flex; flex-direction: column; gap: 0.875rem; max-height: calc(94dvh - 3.25rem) }
.forecast { min-height: 4rem; overflow-y: auto; overflow-wrap: anywhere }
.forecast p { margin: 0 0 0.25rem }
.reversals { margin: 0 0 0.25rem; padding: 0; list-style: none }
.reversals li { margin: 0 }
