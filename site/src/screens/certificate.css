.certificate {
  display: grid;
  justify-items: center;
  gap: 0.4rem;
  padding: 2.5rem 1.75rem;
  border: 1px solid var(--walked-edge);
  outline: 3px double var(--walked-edge);
  outline-offset: -0.75rem;
  background: var(--card);
  font-family: var(--font-heading);
  font-size: 1.15rem;
  text-align: center;
}
p { margin: 0 }
small { letter-spacing: 0.2em; text-transform: uppercase }
strong { font-size: 2.5rem; line-height: 1.3 }
.ridge { font-weight: 700 }
footer { display: flex; align-items: center; gap: 1rem; margin-top: 1rem; font-weight: 700; --seal-size: 4rem }

.seal {
  flex: none;
  width: var(--seal-size, 2.5rem);
  rotate: -4deg;
  fill: none;
  stroke: var(--missing);
  stroke-width: 3.2;
  stroke-linecap: round;
  stroke-linejoin: round;
}

/* A printed certificate has its sheet to itself. */
@media print {
  .certificate { align-content: center; min-height: 75vh; break-after: page }
}
