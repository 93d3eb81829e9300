/* The ranking scrolls by itself, so that the plan stays in view while it's browsed. */
.ranking {
  position: sticky;
  top: 4rem;
  display: grid;
  gap: 0.5rem;
  max-height: calc(100dvh - 5rem);
  margin: 0;
  padding: 0;
  overflow: auto;
  scrollbar-width: thin;
  list-style: none;
}

.ranking li { margin: 0 }

.offer {
  display: grid;
  grid-template-columns: 1.25rem minmax(0, 1fr) auto;
  align-items: start;
  align-content: start;
  gap: 0.125rem 0.5rem;
  width: 100%;
  height: 100%;
  padding: 0.75rem;
  border: 1px solid var(--border);
  border-radius: 0.75rem;
  background: var(--card);
  text-align: start;
  outline-offset: -2px;
}

.offer:hover { border-color: var(--input) }
.offer[aria-pressed=true] { border-color: var(--primary); background: var(--selected); box-shadow: inset 0 0 0 1px var(--primary) }
.rank { font-weight: 700; color: var(--muted-foreground) }
.about, .figures { display: grid; gap: 0.125rem }
.figures { grid-template-columns: auto auto; column-gap: 0.6rem; justify-items: end; font-variant-numeric: tabular-nums }
.trades { display: inline-flex; align-items: center; gap: 0.4em; font-weight: 600 }
.rate { flex: none }
.gain { color: var(--success) }
.small-print { display: flex; grid-column: 2 / -1; justify-content: space-between; gap: 0.5rem; font-size: 0.8rem; color: var(--muted-foreground); overflow-wrap: anywhere }
.honors { grid-column: 2 / -1; display: flex; gap: 0.25rem; margin-top: 0.25rem }

/* With no room beside the plan, the ranking goes above it, with tighter cards so that several show. */
@media (width < 60rem) {
  .ranking { position: static; grid-template-columns: repeat(auto-fill, minmax(min(100%, 20rem), 1fr)); gap: 0.375rem; max-height: 27rem }
  .offer { gap: 0 0.375rem; padding: 0.5rem 0.625rem; line-height: 1.35 }
  .about { gap: 0 }
  .honors { margin-top: 0.125rem }
}
