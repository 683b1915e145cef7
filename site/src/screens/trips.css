.controls { display: flex; flex-wrap: wrap; align-items: end; justify-content: space-between; gap: 1rem }
.who { flex: 0 1 30rem }
.trips { display: grid; gap: 1rem; margin: 0; padding: 0; list-style: none }
.more { align-self: center; justify-self: center }
