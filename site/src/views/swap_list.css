.swaps { margin: 0; padding: 0; list-style: none }
.swap { position: relative; display: grid; gap: 0.2rem; margin: 0; padding: 0 0 1.25rem 2.25rem; break-inside: avoid; overflow-wrap: anywhere }
.swap:last-child { padding-bottom: 0 }

.step-number {
  position: absolute;
  display: grid;
  place-items: center;
  width: 1.5rem;
  height: 1.5rem;
  border-radius: 50%;
  background: var(--primary);
  color: var(--primary-foreground);
  font-size: 0.8125rem;
  font-weight: 700;
}

/* A trade's number is square, here and on the floor plan. */
.trades .step-number { border-radius: 0.3rem; background: var(--trade); color: var(--night) }

.swap:not(:last-child)::after { content: ""; position: absolute; inset: 1.75rem auto 0.25rem 0.7rem; border-left: 2px solid var(--border) }
.heading { display: flex; flex-wrap: wrap; align-items: baseline; justify-content: space-between; gap: 0 1rem }
p { margin: 0 }
h4 { margin: 0; font-size: 1rem; font-weight: 700; line-height: 1.5rem }
.load { color: var(--muted-foreground) }
.line { display: grid; grid-template-columns: 4.5rem 1fr; align-items: baseline }
.place { display: inline-block }
.verb { font-size: 0.8125rem }
.games { display: flex; flex-wrap: wrap; gap: 0.25rem 1rem }
.named { display: flex; flex-wrap: wrap; align-items: baseline; gap: 0.25rem 0.6rem }
.move + .load { margin-top: 0.3rem }
.stage { margin-bottom: 0.75rem; font-size: 0.875rem }
.swaps + .stage { margin-top: 1.25rem; padding-top: 1rem; border-top: 1px dashed var(--input) }
