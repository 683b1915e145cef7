.date { flex-basis: 100%; color: var(--primary-text) }
.away { margin: 0.5rem 0 0; font-size: 0.9rem }
