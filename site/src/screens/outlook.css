ul { display: grid; grid-template-columns: repeat(auto-fill, minmax(min(26rem, 100%), 1fr)); gap: 0 2.5rem; margin: 0; padding: 0; list-style: none }
li { display: flex; flex-wrap: wrap; justify-content: space-between; gap: 0 1rem; margin: 0; padding-block: 0.25rem; border-bottom: 1px solid var(--border); overflow-wrap: anywhere }
a { color: inherit; text-decoration-color: var(--border) }
