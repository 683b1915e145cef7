.picks, .finishers { display: grid; grid-template-columns: repeat(auto-fill, minmax(min(17rem, 100%), 1fr)); gap: 0.6rem }

.pick { display: grid; justify-content: start; gap: 0.1rem; padding: 0.55rem 0.9rem; border: 1.5px solid var(--border); border-radius: var(--radius); text-align: start }
.pick[aria-pressed="true"] { border-color: var(--proposed-edge); background: color-mix(in srgb, var(--proposed) 20%, transparent) }
.pick strong { font-family: var(--font-heading); font-size: 1.2rem }
small { display: block; color: var(--muted-foreground) }

.finishers { margin: 0; padding: 0; list-style: none }
.finishers li { display: flex; align-items: center; gap: 1rem; margin: 0; --seal-size: 3rem }
.finishers a { color: inherit; font-family: var(--font-heading); font-size: 1.2rem; font-weight: 700; text-decoration-color: var(--border) }
