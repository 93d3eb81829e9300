.results {
  display: grid;
  grid-template-columns: var(--ranking-width) minmax(0, 1fr);
  align-items: start;
  gap: 1.5rem;
}

/* The delay keeps a quick search from flickering. */
.stale { opacity: 0.45; transition: opacity 200ms 300ms }

@media (width < 60rem) {
  .results { grid-template-columns: minmax(0, 1fr); gap: 0.5rem }
}
