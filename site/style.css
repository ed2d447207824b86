@import "stet/look";

@palette { color: #24513a; gray: warm }

:root {
  --font-sans: "Iowan Old Style", "Palatino Linotype", Palatino, Georgia, "Liberation Serif", serif;
  --font-heading: var(--font-sans);
  --font-size: 17px;
  --radius: 6px;
  --ink: #2c2a26;
  --faint-ink: #675f50;
  --paper: #f4ecd8;
  --sheet: #fffbf0;
  --line: #d6c9a8;
  --club: #1f4634;
  --gold: #e3c46c;
  --counts: #23683f;
  --dead: #a3332b;
}

body { background: var(--paper); color: var(--ink) }

/* Every drawing has the same pen, and shapes say only how they're filled. */
.inked { fill: none; stroke: var(--ink); stroke-width: 1.6; stroke-linecap: round; stroke-linejoin: round }
:where(.inked text) { fill: var(--ink); stroke: none; text-anchor: middle }

.gallery { display: grid; grid-template-columns: 1fr 1fr; gap: 1rem }
