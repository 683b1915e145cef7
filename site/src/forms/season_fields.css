fieldset { min-width: 0 }
.season {
  display: grid;
  grid-template-columns: auto minmax(0, 1fr) auto auto;
  align-items: center;
  gap: 0.4rem;
  padding-bottom: 0.6rem;
  border-bottom: 1px solid var(--border);
}
.season > button { grid-area: 1 / 4 / span 2 }
select { width: 100%; min-width: 0 }
.add { justify-self: start; align-self: start }

/* A phone needs the whole row to spell a month out. */
@media (width < 28rem) {
  .season { grid-template-columns: auto minmax(0, 1fr) auto }
  .season > button { grid-area: auto / 3; justify-self: end }
}
