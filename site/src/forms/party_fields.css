ul { margin: 0; padding: 0; list-style: none }
li {
  display: grid;
  grid-template-columns: minmax(9rem, 1fr) 1.3fr 1.3fr 14rem;
  align-items: center;
  gap: 0.4rem 0.75rem;
  min-height: 3rem;
  margin: 0;
  padding-block: 0.3rem;
  border-top: 1px solid var(--border);
}
.member { display: flex; align-items: center; gap: 0.5rem }
.member label { flex: 1 }
.member .badge { flex: none }
.came label { font-weight: 600 }
select { width: 100%; min-width: 0 }
select.usual { color: var(--muted-foreground) }
select:not(.usual) { border-color: var(--primary); font-weight: 600 }
.credit { text-align: end }

@media (width < 56rem) {
  li { grid-template-columns: repeat(auto-fit, minmax(14rem, 1fr)) }
  li.came { padding-block: 0.75rem }
  .member, .credit { grid-column: 1 / -1; text-align: start }
}
