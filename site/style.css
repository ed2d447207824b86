@import "stet/look";

@palette { color: #24513a; gray: warm }

:root {
  --font-sans: "Iowan Old Style", "Palatino Linotype", Palatino, Georgia, "Liberation Serif", serif;
  --font-heading: var(--font-sans);
  --font-size: 17px;
  --radius: 6px;
  --ink: #2c2a26;
  --faint-ink: #675f50;
  --paper: #f4ecd8;
  --sheet: #fffbf0;
  --line: #d6c9a8;
  --club: #1f4634;
  --gold: #e3c46c;
  --highlighter: #fbeaa0;
  --counts: #23683f;
  --dead: #a3332b;
}

body, #top { background: var(--paper); color: var(--ink) }
:where(h1, h2, h3, h4, p, ul, ol, li, dl, dd, figure) { margin: 0 }

/* Every drawing has the same pen, and shapes say only how they're filled. */
.inked { fill: none; stroke: var(--ink); stroke-width: 1.6; stroke-linecap: round; stroke-linejoin: round }
:where(.inked text) { fill: var(--ink); stroke: none; text-anchor: middle }

/* The draft sticks to the bottom of the window, and mustn't hide whatever has the focus. */
html { scroll-padding-bottom: 11rem }
@media (max-width: 480px) { html { scroll-padding-bottom: 16rem } }

/* Stet's notices are outside #top, and have their own colours. */
:where(#top) button:where(:not(.primary, .danger, .link, [role="tab"])) { border: 1px solid var(--line); background: #faf3e0 }
:where(#top) button:where(:not(.primary, .danger, .link, [role="tab"]):hover) { border-color: var(--faint-ink); background: #fff }
small { color: var(--faint-ink) }

.for-counts { --side: var(--counts); --side-tint: #e4efd9 }
.for-dead { --side: var(--dead); --side-tint: #f8e3d9 }

/* The chart's three kinds of thread, which its key and its printed tags share. */
.strand-followed { color: #35608f; stroke-width: 2 }
.strand-distinguished { color: var(--faint-ink); stroke-width: 1.3; stroke-dasharray: 4 5 }
.strand-overturned { color: var(--dead); stroke-width: 3.5 }

/* A high-contrast theme's colours may be alike, so the three differ in width or dashes too. */
@media screen and (forced-colors: active) {
  .strand-followed { color: LinkText }
  .strand-distinguished { color: CanvasText; stroke-width: 2 }
  .strand-overturned { color: CanvasText; stroke-width: 4 }
}

.sheet { padding: 0.9rem 1.1rem; border: 1px solid var(--line); border-radius: var(--radius); background: var(--sheet) }
.kicker { color: var(--faint-ink); font-size: 0.78rem; letter-spacing: 0.12em; text-transform: uppercase }
.speech { font-style: italic }
.aside { padding: 0.5rem 0.8rem; border-radius: var(--radius); background: var(--highlighter) }
.treatment { color: var(--faint-ink) }
.holding { font-size: 1.15em }

.fact { display: inline-flex; gap: 0.4rem; align-items: center; font-size: 0.98rem; font-weight: normal }
.fact svg { flex: none; color: var(--side) }

.portrait { flex: none; width: 4rem; height: 4rem; border-radius: 50%; background: #dfe8c8 }

.framed {
  container-type: inline-size;
  position: relative;
  overflow: hidden;
  border: 2px solid var(--ink);
  border-radius: var(--radius);
}

/* A picture, with its story beside it. */
.report { display: grid; grid-template-columns: 11fr 9fr; gap: 1rem 1.6rem; align-items: start }
.story { display: grid; gap: 0.55rem; justify-items: start; line-height: 1.4 }
h2 { font-size: 2rem; line-height: 1.1 }

@media screen and (max-width: 760px) { .report { grid-template-columns: minmax(0, 1fr) } }
dialog { background: var(--sheet); color: var(--ink) }
dialog h2 { margin-bottom: 0.5rem; outline: none; font-size: 1.5rem }

.cabinet {
  padding: 1rem 1rem 0;
  border: 0.6rem solid #5b3524;
  border-radius: var(--radius);
  background: radial-gradient(circle at 50% 35%, #6f9f7e, var(--club));
}

@media (max-width: 480px) { .cabinet { padding-inline: 0.3rem } }
