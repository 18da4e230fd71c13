.page {
  display: grid;
  grid-template-columns: minmax(0, 1fr);
  gap: 1rem;
  max-width: 82rem;
  margin-inline: auto;
  padding: 1.25rem clamp(0.75rem, 3vw, 2rem) 4rem;
}

.lane { display: grid; grid-template-columns: minmax(0, 1fr); gap: 1rem }

#question { outline: 0; scroll-margin-top: 1rem }

.status-bar { display: flex; flex-wrap: wrap; gap: 0.75rem 2.5rem; align-items: end }
.status-bar > :global(.progress) { flex: 1 1 26rem }
.status-bar :global([role="tab"]) { font-size: 1rem }
.screen { padding: 0 }

@media print {
  .status-bar { display: none }
}
