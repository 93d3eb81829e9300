.shelf { display: flex; flex-wrap: wrap; gap: 0.5rem; margin: 0; padding: 0; list-style: none; outline: none }
.shelf li:not(.bare) { display: flex; align-items: center; gap: 0.25rem; margin: 0; padding-left: 0.75rem; border: 1px solid var(--border); border-radius: 0.6rem }
.picker { max-width: 20rem }
