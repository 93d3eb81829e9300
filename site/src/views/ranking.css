.ranking { display: grid; gap: 0.5rem; margin: 0; padding: 0; list-style: none }
.ranking li { margin: 0 }

.offer {
  display: grid;
  grid-template-columns: 1.25rem minmax(0, 1fr) auto;
  align-items: start;
  gap: 0.5rem;
  width: 100%;
  height: 100%;
  padding: 0.75rem;
  border: 1px solid var(--border);
  border-radius: 0.75rem;
  background: var(--card);
  text-align: start;
}

.offer:hover { border-color: var(--input) }
.offer[aria-pressed=true] { border-color: var(--primary); background: var(--selected); box-shadow: inset 0 0 0 1px var(--primary) }
.rank { font-weight: 700; color: var(--muted-foreground) }
.about, .figures { display: grid; gap: 0.125rem }
.figures { justify-items: end; font-variant-numeric: tabular-nums }
.gain { color: var(--success) }
.route, .rate { color: var(--muted-foreground); overflow-wrap: anywhere }
.honors { display: flex; flex-wrap: wrap; gap: 0.25rem }

/* With no room beside the plan, the ranking is a strip above it that scrolls sideways. */
@media (width < 60rem) {
  .ranking { grid-auto-flow: column; grid-auto-columns: 18.5rem; overflow-x: auto; padding-bottom: 0.5rem }
}
