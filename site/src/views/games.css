.cards { --card-width: 21rem }
.card { gap: 0.6rem }
.need { display: grid; grid-template-columns: 8rem 1fr; align-items: start; overflow-wrap: anywhere }
.need strong { display: flex; align-items: center; gap: 0.4rem; font-size: 0.875rem }
.need :global(svg) { color: var(--kind) }
