.fields { display: grid; grid-template-columns: 3fr 2fr; gap: 0.75rem; align-items: end; margin-bottom: 0.5rem }
