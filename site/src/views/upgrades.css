.sample-note { margin: 0; padding: 0.4rem 0.9rem; border-radius: 2rem; background: var(--selected); font-size: 0.875rem }

.results {
  display: grid;
  grid-template-columns: var(--ranking-width) minmax(0, 1fr);
  align-items: start;
  gap: 1.5rem;
}

@media (width < 60rem) {
  .results { grid-template-columns: minmax(0, 1fr); gap: 1rem }
}
