@import "stet/look";

/* Pine green on warm paper, with a seal's vermilion for what's still to walk and gold for a plan. */
@palette { color: #2c6049; gray: warm }

:root {
  /* Most of the club reads with glasses. */
  --font-size: 17px;
  --font-heading: "Iowan Old Style", "Palatino Linotype", Georgia, "Noto Serif KR", "Liberation Serif", serif;
  --background: light-dark(#f7f3ea, #161815);
  --walked: light-dark(#4a7f65, #4f8d6f);
  --walked-edge: light-dark(#24503c, #93c9ad);
  --proposed: #f0b429;
  --proposed-edge: light-dark(#946200, #f7d070);
  --missing: light-dark(#c2412b, #f08a70);
  --missing-fill: light-dark(#fdeee6, #3b221c);
}

/* A name may have a word that's wider than a phone. */
h1, h2, h3, p, .alert, .card, .certificate, .chip, [role="option"] { overflow-wrap: anywhere }
.chip, .chip > * { white-space: normal }

h1 { font-size: 2rem }
h2 { font-family: var(--font-heading); font-size: 1.45rem }
main > section { border-top-color: var(--border) }

/* Where the links are along the top, a middling window has room for just their words. */
@media (48rem < width < 72rem) {
  .shell > header > nav svg, .shell > header .wide-only { display: none }
  .shell > header > nav a { padding-inline: 0.45rem }
  .brand { line-height: 1.05 }
}

/* Two fields side by side, where there's room. */
.pair { display: grid; grid-template-columns: repeat(auto-fit, minmax(10rem, 1fr)); gap: 1rem; align-items: start }

/* A form's Remove button stays well away from its Save. */
form > footer > .ghost.danger { margin-inline-end: auto }

/* In their usual corner, toasts would cover the outing form's Save button. */
@media (width >= 56rem) {
  .toasts { --toasts-inset: auto 0 1rem 0; margin-inline: auto }
}

/* A narrow screen has no room beside a form's buttons, so toasts go under the bar that has Undo. */
@media (width < 56rem) {
  :root:has(form) .toasts { --toasts-inset: 4rem 1rem auto auto }
}

/* A dialog's buttons are at its foot, and the bar behind it can't be used. */
:root:has(dialog[open]) .toasts { --toasts-inset: 0.5rem 1rem auto auto; margin-inline: 0 }

/* In a table's card on a phone, a route's long names get a line to themselves. */
@media (width < 40rem) {
  td.wrap { flex-basis: 100%; grid-column: 1 / -1 }
}

@media print {
  :root { --background: white }
  .screen-only, .shell > header, main > header:has(+ .certificate) { display: none !important }

  /* The charts say what's walked by color alone. */
  main { print-color-adjust: exact }
}
