.part { display: inline-flex; align-items: center; gap: 0.4em; font-weight: 600; vertical-align: bottom }
.part :global(svg) { flex: none; color: var(--kind) }
