/* The room is always dark, as a cafe is, so that its screens glow. */
.floor {
  --old-game-opacity: 0.55;
  margin: 0;
  border-radius: 0.75rem;
  background: radial-gradient(#ffffff12 1px, transparent 1px) 0 0 / 16px 16px, var(--night);
  color: #e9e7ff;
  print-color-adjust: exact;
}

.floor > svg { display: block; width: 100%; height: auto }
text { fill: currentColor; text-anchor: middle }

.spot { opacity: 0.55; transition: opacity 250ms }
.spot.used { opacity: 1 }
.spot > rect { fill: #201e45; stroke: #35326a }
.desk.used > rect { fill: #2a2760; stroke: #8478f2 }
.landmark > rect { fill: var(--night); stroke: #5d59a0; stroke-dasharray: 4 4 }
.name { font-size: 14px; font-weight: 700 }
.gets { fill: var(--kind); font-size: 11.5px; font-weight: 600 }
.step rect { fill: white }
.step.trade rect { fill: var(--trade) }
.step text { fill: var(--night); font-size: 13px; font-weight: 800 }

.untouched { display: flex; flex-wrap: wrap; justify-content: center; gap: 0.3rem 0.25rem; margin: 0; padding: 0 0.75rem 0.875rem; list-style: none }
.untouched li { min-width: 2.4rem; max-width: 5rem; margin: 0; font-size: 0.6875rem; text-align: center; opacity: 0.7 }
.untouched svg { display: block; width: 2rem; height: auto; margin: auto }
.untouched :global(text) { display: none }
.untouched span { display: block; overflow: hidden; text-overflow: ellipsis; white-space: nowrap }

.cable polyline { fill: none; stroke-linejoin: round }
.cable path { fill: var(--kind) }
.wire { stroke: var(--kind); stroke-width: 3 }

/* The pulses come to rest after a while, to spare an old machine. */
.pulse { stroke: white; stroke-width: 5; stroke-linecap: round; stroke-dasharray: 0 48; animation: travel 1.2s linear 8 }
.leftover { opacity: 0.6 }
.leftover .wire { stroke-width: 2; stroke-dasharray: 5 4 }
.traded .wire { stroke-linecap: round; stroke-dasharray: 0 6 }
.leftover .pulse, .traded .pulse { display: none }

@keyframes travel { to { stroke-dashoffset: -48 } }
@media (prefers-reduced-motion), print { .pulse { display: none } }

figcaption { display: flex; flex-wrap: wrap; justify-content: center; gap: 0.25rem 1.25rem; margin: 0; padding: 0 1rem 0.875rem; color: #c3bff0; font-size: 0.8125rem }
.key { display: inline-flex; align-items: center; gap: 0.4rem }
.key::before { content: ""; width: 1.1rem; height: 3px; border-radius: 3px; background: var(--kind) }
.new-game::before { height: 0.75rem; border: 1.5px solid white; box-shadow: 0 0 5px #fffa }
.trade-steps::before { width: 0.75rem; height: 0.75rem; background: var(--trade) }
.chain-steps::before { width: 0.75rem; height: 0.75rem; border-radius: 50%; background: white }
