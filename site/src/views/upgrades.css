.sample-note { margin: 0; padding: 0.4rem 0.9rem; border-radius: 2rem; background: var(--selected); font-size: 0.875rem }

.results {
  display: grid;
  grid-template-columns: var(--ranking-width) minmax(0, 1fr);
  align-items: start;
  gap: 1.5rem;
}

/* The delay keeps a quick search from flickering. */
.stale { opacity: 0.45; transition: opacity 200ms 300ms }

@media (width < 60rem) {
  .results { grid-template-columns: minmax(0, 1fr); gap: 0.5rem }
}
