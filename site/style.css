@import "stet/look";

@palette { color: #5540d6 }

:root {
  --radius: 0.6rem;
  --font-size: 15px;
  --ranking-width: 24rem;
  --night: #171533;
  --trade: #ffa877;
}

main.flow { --gap: 1.25rem; max-width: 84rem }
main hgroup p { max-width: none }

@media (width >= 60rem) {
  .shell > header { padding-inline: max(2.25rem, 50% - 39.75rem) }
}

h1 { font-size: clamp(1.4rem, 3vw, 1.9rem); font-weight: 800; letter-spacing: -0.02em }

/* This marks what a search is about to replace. The delay keeps a quick one from flickering. */
.stale { opacity: 0.45; transition: opacity 200ms 300ms }

/* Each kind of part keeps one color, in the lists and on the floor plan. */
.kind-processor { --kind: light-dark(#c2257a, #ff8cc6) }
.kind-card { --kind: light-dark(#0873b5, #5fd4ff) }
.kind-memory { --kind: light-dark(#0b8457, #5be6a8) }
.kind-supply { --kind: light-dark(#b26a00, #ffc94d) }

/* Computers and games are both shown as a grid of cards, and edited in a dialog. */
.cards { display: grid; grid-template-columns: repeat(auto-fill, minmax(min(100%, var(--card-width, 16rem)), 1fr)); gap: 1rem; padding: 0; list-style: none; outline: none }
.cards > .card { display: flex; flex-direction: column; margin: 0; padding: 1rem; overflow: hidden }
.card-title { display: flex; align-items: center; margin-right: -0.5rem }
.card-title h2 { flex: 1; margin: 0; font-size: 1.0625rem; overflow-wrap: anywhere }

/* These may hold a name of any length. */
dialog, .toast { overflow-wrap: anywhere }

dialog.editor { width: 38rem }
.editor .pair { display: grid; grid-template-columns: repeat(auto-fit, minmax(13rem, 1fr)); gap: 0.75rem }
.editor select { width: 100%; min-width: 0 }
.verdict, .verdict p { margin: 0 }
