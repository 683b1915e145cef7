.seasons { display: block; color: var(--muted-foreground); font-weight: 400; white-space: normal }
