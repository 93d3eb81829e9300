.limits { display: flex; flex-wrap: wrap; gap: 0.75rem 1.5rem }
.limit { display: grid; gap: 0.375rem; align-content: start }
.limit > :first-child { font-size: 0.8125rem; font-weight: 600; color: var(--muted-foreground) }
.budget { width: min(100%, var(--ranking-width)) }
.budget .row { flex-wrap: nowrap }
.budget .input { flex: none; width: 7rem; font-weight: 600 }
.budget [type=range] { flex: 1; min-width: 0 }
.wanted { flex: 1 1 20rem }
.choices { display: grid; grid-template-columns: repeat(auto-fill, minmax(10.75rem, 1fr)); gap: 0.3rem 0.5rem }
.choice { display: flex; align-items: center; gap: 0.4rem; font-size: 0.875rem; overflow-wrap: anywhere }
.choice input { margin: 0 }
.trading { display: flex; flex: 1 1 100%; flex-wrap: wrap; align-items: center; gap: 0.25rem 0.75rem; min-height: 1.6rem }
.trading .choice { margin: 0; font-weight: 600 }
.trade-note { margin: 0; padding: 0.1rem 0.7rem; border-radius: 1rem; background: var(--selected); color: inherit }
