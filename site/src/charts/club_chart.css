.club-chart { display: grid; grid-template-columns: [name] 9.5rem [ridge] 1fr [share] 6rem; gap: 0.5rem 0.75rem; isolation: isolate }
.ridge { grid-area: 1 / ridge }
ul { margin: 0; padding: 0; list-style: none }

.legend { grid-area: 1 / name; align-self: end; font-size: 0.8rem; color: var(--muted-foreground) }
.legend li { display: flex; align-items: center; gap: 0.4rem; margin: 0 }
.legend li::before { content: ""; width: 1.1rem; height: 0.7rem; border-radius: 2px; background: var(--walked) }
.legend .missing::before { border: 1.5px solid var(--missing); background: var(--missing-fill) }
.legend .proposed::before { border: 1.5px solid var(--proposed-edge); background: var(--proposed) }

.walkers, .walkers li { display: grid; grid-template-columns: subgrid; grid-column: 1 / -1 }
.walkers { grid-row: 2; row-gap: 0 }
.walkers li { align-items: center; margin: 0; padding-block: 0.2rem; border-radius: 4px }
.walkers li:hover { background: var(--muted) }
.name { color: inherit; text-decoration-color: var(--border); overflow: hidden; text-overflow: ellipsis; white-space: nowrap }
.share { white-space: nowrap; font-variant-numeric: tabular-nums }
.share small { color: var(--muted-foreground) }
.finished { color: var(--primary-text); font-weight: 600 }

/* The band is behind the bars, so that it doesn't tint them. */
.overlay { position: relative; z-index: -1; grid-area: 1 / ridge / 3; margin-top: 2.9rem; pointer-events: none }
.band {
  position: absolute;
  inset-block: 0;
  border-inline: 1.5px dashed var(--proposed-edge);
  background: color-mix(in srgb, var(--proposed) 20%, transparent);
}

@media (prefers-reduced-motion: no-preference) {
  .band { transition: left 250ms, width 250ms }
}

/* On a phone each bar has the whole width, under its name. */
@media (width < 44rem) {
  .club-chart { grid-template-columns: [name ridge] 1fr [share] auto }
  .ridge { grid-column: 1 / -1; --profile-height: 6rem }
  .legend { grid-area: 3 / 1 / auto / -1; display: flex; flex-wrap: wrap; gap: 0 1rem }
  .walkers li > :global(.strip) { grid-area: 2 / 1 / auto / -1 }
  .overlay { grid-area: 1 / 1 / 2 / -1 }
  .share { justify-self: end }
}
