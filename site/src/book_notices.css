.notice { display: flex; flex-wrap: wrap; align-items: center; justify-content: space-between; gap: 0.25rem 1rem }
.sample { padding: 0.4rem 0.9rem; border: 1px dashed var(--muted-foreground); border-radius: var(--radius); font-size: 0.92rem }
