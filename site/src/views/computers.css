.desk { margin: -1rem -1rem 0.5rem; padding-top: 1rem; background: radial-gradient(at 50% 40%, #37327c, var(--night) 75%) }
.desk svg { display: block; width: 9.5rem; height: auto; margin: auto }
.inside { display: grid; flex: 1; align-content: start; gap: 0.2rem; margin-block: 0.6rem; font-size: 0.875rem }
.power { gap: 0.25rem }
