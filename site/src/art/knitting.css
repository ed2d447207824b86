.knitting { grid-column: 1 / -1; min-width: 0 }
figcaption { display: flex; flex-wrap: wrap; gap: 0.2rem 1.2rem; align-items: center; margin: 0 0 0.5rem }
h3 { flex-grow: 1; color: var(--ink) }
.key::before { content: ""; display: inline-block; width: 1.6rem; margin: 0 0.4rem 0.2rem 0; border-top: 3px solid }
.key.strand-distinguished::before { border-top: 2px dashed }

/* The padding brings a knot at the edge into sight when the keyboard reaches it. */
.scroller { overflow-x: auto; scroll-padding-inline: 4.5rem }

.choice { outline: none; cursor: pointer }
.choice rect { fill: transparent; stroke-width: 2.5 }
.choice:hover rect { fill: #0000000d }
.choice[aria-pressed="true"] rect { fill: var(--highlighter) }
.choice:focus-visible rect { stroke: var(--ink) }
.choice.faded:not(:hover, :focus-visible) { opacity: 0.3 }
.offer { display: grid; min-height: 2.4rem; margin-top: 0.3rem; place-items: center; text-align: center }
.offer button { height: auto; padding-block: 0.3rem; white-space: normal }

/* In a high-contrast theme, the key matches the threads, and a chosen knot has a rim in place of a tint. */
@media screen and (forced-colors: active) {
  .key.strand-followed::before { border-top-width: 2px }
  .key.strand-overturned::before { border-top-width: 4px }
  .choice:focus-visible rect { stroke: CanvasText }
  .choice[aria-pressed="true"] rect { fill: transparent }
  .choice[aria-pressed="true"] :global(circle) { stroke: CanvasText; stroke-width: 5 }
}

@media print { .scroller { display: none } .offer { display: none } figcaption { break-after: avoid } }
