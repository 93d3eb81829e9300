.plan {
  display: grid;
  grid-template-columns: minmax(0, 1fr);
  gap: 1.25rem;
  padding: clamp(0.75rem, 2vw, 1.25rem);
  border: 1px solid var(--border);
  border-radius: 1rem;
  background: var(--card);
}

header { display: flex; margin: 0; flex-wrap: wrap; align-items: center; justify-content: space-between; gap: 0.75rem }
p { margin: 0 }
h2 { font-size: 1.375rem; font-weight: 800 }
h3 { margin-bottom: 0.75rem; font-size: 0.75rem; letter-spacing: 0.06em; text-transform: uppercase; color: var(--muted-foreground) }

.details { display: flex; flex-wrap: wrap; align-items: start; gap: 1.5rem 2rem }
.details > section { flex: 3 1 24rem; min-width: 0 }
.summary { display: grid; flex: 1 1 14rem; gap: 1.5rem }

.receipt { display: grid; grid-template-columns: 1fr; gap: 0.4rem; padding: 0.875rem; border-radius: 0.6rem; background: var(--muted) }
.receipt div { display: flex; justify-content: space-between; gap: 1rem }
.receipt dt { color: inherit; font: inherit }
.receipt dd { margin: 0; font-variant-numeric: tabular-nums }
.total { font-weight: 800 }
div + .total { padding-top: 0.5rem; border-top: 1px dashed var(--input) }

.seats { display: grid; gap: 0.7rem; padding: 0; list-style: none }
.seats li { display: grid; grid-template-columns: 1fr auto; gap: 0.3rem; margin: 0 }
.count { color: var(--muted-foreground) }
.raised { font-weight: 700; color: var(--success) }
.pips { display: flex; grid-column: 1 / -1; gap: 2px }
.pips i { flex: 1; height: 0.375rem; border-radius: 1rem; background: var(--accent) }
.pips .had { background: var(--input) }
.pips .added { background: var(--success-mark) }
