/* It's kept quiet, with just enough of an outline not to read as "this step is done". */
.step-button { display: flex; align-items: center; gap: 0.625rem; margin-top: 0.25rem }
button { flex: none; padding-inline: 0.875rem; border: 1px solid var(--border); color: var(--muted-foreground); font-weight: 500 }
button:enabled:is(:hover, :focus-visible) { color: var(--foreground) }

@media (pointer: coarse), (width < 40rem) { button { min-height: 44px; padding-inline: 1.25rem } }
@media print { .step-button { display: none } }
