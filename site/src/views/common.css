.part { display: inline-flex; align-items: center; gap: 0.4em; font-weight: 600; vertical-align: bottom }
.part :global(svg) { flex: none; color: var(--kind) }
.name { display: inline-block }
.game { display: inline-flex; align-items: center; gap: 0.45em; vertical-align: middle; overflow-wrap: anywhere }

.cover {
  display: grid;
  flex: none;
  place-items: center;
  width: 1.5rem;
  height: 1.25rem;
  border-radius: 0.3rem;
  color: var(--night);
  font-size: 0.625rem;
  font-weight: 800;
}

.cover::before { content: attr(data-initials) }
