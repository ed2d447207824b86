.knitting { grid-column: 1 / -1; min-width: 0 }
figcaption { display: flex; flex-wrap: wrap; gap: 0.2rem 1.2rem; align-items: center; margin: 0 0 0.5rem }
h3 { flex-grow: 1; color: var(--ink) }
.key::before { content: ""; display: inline-block; width: 1.6rem; margin: 0 0.4rem 0.2rem 0; border-top: 3px solid }
.key.strand-distinguished::before { border-top: 2px dashed }

/* The padding brings a knot at the edge into sight when the keyboard reaches it. */
.scroller { overflow-x: auto; scroll-padding-inline: 4.5rem }
svg { display: block; width: 100%; text-anchor: middle }
.thread, .loose-end { fill: none; stroke: currentColor; stroke-width: 2; stroke-linecap: round }
.strand-followed { color: #35608f }
.strand-distinguished { color: var(--faint-ink); stroke-width: 1.3; stroke-dasharray: 4 5 }
.strand-overturned { color: var(--dead); stroke-width: 3.5 }

.knot circle { fill: var(--side); stroke: var(--side); stroke-width: 2 }
.numeral { fill: #fff; font-size: 17px; font-weight: bold }
.name { fill: var(--ink); font-size: 14px }
.cut circle { fill: var(--sheet) }
.cut .numeral { fill: var(--side) }
.cut .name { fill: var(--faint-ink); text-decoration: line-through }
.to-come { fill: none; stroke: var(--line); stroke-width: 2; stroke-dasharray: 3 4 }

.choice { outline: none; cursor: pointer }
.choice rect { fill: transparent; stroke-width: 2.5 }
.choice:hover rect { fill: #0000000d }
.choice[aria-pressed="true"] rect { fill: var(--highlighter) }
.choice:focus-visible rect { stroke: var(--ink) }
.picked { stroke-width: 3.5 }
.picked.strand-distinguished { stroke-width: 2.5 }
.picked.strand-overturned { stroke-width: 5 }
.thread.faded { opacity: 0.1 }
.choice.faded:not(:hover, :focus-visible) { opacity: 0.3 }
.offer { display: grid; min-height: 2.4rem; margin-top: 0.3rem; place-items: center; text-align: center }
.offer button { height: auto; padding-block: 0.3rem; white-space: normal }

/* A high-contrast theme changes the background but not a drawing, so this takes the theme's colours.
   Those may be alike, so the three kinds of line differ in width or dashes too. */
@media screen and (forced-colors: active) {
  .strand-followed { color: LinkText }
  .strand-distinguished { color: CanvasText; stroke-width: 2 }
  .strand-overturned { color: CanvasText; stroke-width: 4 }
  .key.strand-followed::before { border-top-width: 2px }
  .key.strand-overturned::before { border-top-width: 4px }
  .name, .cut .name, .cut .numeral { fill: CanvasText }
  .cut circle { fill: Canvas }
  .choice:focus-visible rect { stroke: CanvasText }
  .choice[aria-pressed="true"] rect { fill: transparent }
  .choice[aria-pressed="true"] circle { stroke: CanvasText; stroke-width: 5 }
}

.printed-row { padding-block: 0.5rem; border-top: 1px solid var(--line); break-inside: avoid }

/* A long name at the end of a row is a little wider than its place. */
.printed-row svg { overflow: visible }
.loose-end { stroke-linecap: butt }
.tags { display: grid; grid-auto-columns: minmax(0, 1fr); grid-auto-flow: column; align-items: start }
.tag { margin-inline: 1px; padding: 2px; border: 1px solid var(--faint-ink); border-radius: 3px }
.tag p { font-size: 7.5pt; line-height: 1.25; text-align: center }
.tag b { display: block; font-weight: normal; font-style: italic }

@media screen { .printed-row { display: none } }
@media print { .scroller { display: none } .offer { display: none } figcaption { break-after: avoid } }
