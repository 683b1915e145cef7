.days { display: grid; gap: 1rem; margin: 0; padding: 0; list-style: none }
