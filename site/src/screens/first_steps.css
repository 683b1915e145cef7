ol { display: grid; gap: 1rem; margin: 0; padding: 0; list-style: none }
.step { display: flex; align-items: center; gap: 0.9rem; margin: 0; color: var(--muted-foreground) }
.step > :global(svg) { flex: none; width: 1.75rem; height: 1.75rem }
.done > :global(svg) { color: var(--walked) }
a { font-weight: 600 }
small { display: block }
