.swaps { padding: 0; list-style: none; counter-reset: swap }
.swap { position: relative; display: grid; gap: 0.2rem; margin: 0; padding: 0 0 1.25rem 2.25rem; counter-increment: swap; break-inside: avoid; overflow-wrap: anywhere }
.swap:last-child { padding-bottom: 0 }

.swap::before {
  content: counter(swap);
  position: absolute;
  display: grid;
  place-items: center;
  width: 1.5rem;
  height: 1.5rem;
  border-radius: 50%;
  background: var(--primary);
  color: var(--primary-foreground);
  font-size: 0.8125rem;
  font-weight: 700;
}

.swap:not(:last-child)::after { content: ""; position: absolute; inset: 1.75rem auto 0.25rem 0.7rem; border-left: 2px solid var(--border) }
.heading { display: flex; flex-wrap: wrap; align-items: baseline; justify-content: space-between; gap: 0 1rem }
p { margin: 0 }
h4 { margin: 0; font-size: 1rem; font-weight: 700; line-height: 1.5rem }
.load { color: var(--muted-foreground) }
.line { display: grid; grid-template-columns: 4.5rem 1fr; align-items: baseline }
.verb { font-size: 0.8125rem }
.games { display: flex; flex-wrap: wrap; gap: 0.25rem 1rem }
