@import "stet/look";

/* Pine green on warm paper, with a seal's vermilion for what's still to walk. */
@palette { color: #2c6049; gray: warm }

:root {
  /* Most of the club reads with glasses. */
  --font-size: 17px;
  --font-heading: "Iowan Old Style", "Palatino Linotype", Georgia, "Noto Serif KR", "Liberation Serif", serif;
  --paper: light-dark(#f7f3ea, #161815);
  --walked: light-dark(#4a7f65, #4f8d6f);
  --walked-edge: light-dark(#24503c, #93c9ad);
  --gap: light-dark(#c2412b, #f08a70);
  --gap-fill: light-dark(#fdeee6, #3b221c);
}

body { background: var(--paper) }
h1 { font-size: 2rem }
h2 { font-size: 1.35rem }

/* Two fields side by side, where there's room. */
.pair { display: grid; grid-template-columns: repeat(auto-fit, minmax(10rem, 1fr)); gap: 1rem; align-items: start }
