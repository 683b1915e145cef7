.trip { display: grid; grid-template-columns: 1.15fr 1fr; gap: 1rem 2.5rem; margin: 0; break-inside: avoid }
header { display: flex; flex-wrap: wrap; align-items: start; gap: 0.5rem 0.9rem; grid-column: 1 / -1 }
hgroup { flex: 1 1 14rem }
p { margin: 0 }

.score { display: grid; text-align: end }
.score strong { color: var(--missing); font-family: var(--font-heading); font-size: 1.45rem; line-height: 1.25 }
.score small, .too-hard { color: var(--muted-foreground) }

.day { display: grid; grid-row: span 2; align-content: start; gap: 0.75rem }
.effort { display: flex; flex-wrap: wrap; gap: 0.5rem 2rem; margin: 0 }
.effort dt { color: var(--muted-foreground); font-size: 0.85rem; font-weight: 400 }
.effort dd { margin: 0; font-weight: 700 }
.gains { margin: 0; padding: 0; list-style: none }
.gains li { display: flex; flex-wrap: wrap; justify-content: space-between; gap: 0 1rem; margin: 0; padding-block: 0.25rem; border-bottom: 1px solid var(--border) }
.gains a { color: inherit; text-decoration-color: var(--border) }
.finishes { color: var(--primary-text); font-weight: 700 }
.too-hard { margin-top: 0.5rem; font-size: 0.9rem }
footer { align-self: end; justify-content: end }

@media (width < 52rem) {
  .trip { grid-template-columns: 1fr }
  .day { grid-row: auto }
  .score { flex-basis: 100%; text-align: start }
  footer { justify-content: start }
}
