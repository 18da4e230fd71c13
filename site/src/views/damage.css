.damaged { display: flex; flex-wrap: wrap; gap: 0.5rem; align-items: center }
p { flex: 1 1 20rem; min-width: 0; margin: 0; overflow-wrap: anywhere }
