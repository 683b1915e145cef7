.gaps { display: grid; gap: 0.75rem; margin: 0; padding: 0; list-style: none }
.gaps > li { display: grid; gap: 0.5rem; margin: 0; break-inside: avoid }
h3 { display: flex; justify-content: space-between; gap: 1rem; font-size: 1.1rem }
.length { color: var(--missing); white-space: nowrap }

/* Each stretch has an empty box, to tick on a printout. */
.stretches { display: grid; grid-template-columns: repeat(auto-fill, minmax(min(20rem, 100%), 1fr)); gap: 0.2rem 1.5rem; margin: 0; padding: 0; list-style: none }
.stretches li { position: relative; margin: 0; padding-left: 1.3rem; font-size: 0.92rem }
.stretches li::before {
  content: "";
  position: absolute;
  inset: 0.35em auto auto 0;
  width: 0.8em;
  height: 0.8em;
  border: 1.5px solid var(--missing);
  border-radius: 2px;
  background: var(--missing-fill);
}
.stretches span { white-space: nowrap }
.stats > div { padding-top: 0; border-top: none }
.advice { margin: 0; font-size: 0.92rem }
.stats { grid-template-columns: repeat(auto-fit, minmax(8rem, 1fr)) }
