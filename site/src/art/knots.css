svg { display: block; width: 100%; text-anchor: middle }
.thread { fill: none; stroke: currentColor; stroke-linecap: round }
.picked.strand-followed { stroke-width: 3.5 }
.picked.strand-distinguished { stroke-width: 2.5 }
.picked.strand-overturned { stroke-width: 5 }
.thread.faded { opacity: 0.1 }

.knot circle { fill: var(--side); stroke: var(--side); stroke-width: 2 }
.numeral { fill: #fff; font-size: 17px; font-weight: bold }
.name { fill: var(--ink); font-size: 14px }
.cut circle { fill: var(--sheet) }
.cut .numeral { fill: var(--side) }
.cut .name { fill: var(--faint-ink); text-decoration: line-through }
.to-come { fill: none; stroke: var(--line); stroke-width: 2; stroke-dasharray: 3 4 }

/* A high-contrast theme changes the background but not a drawing, so this takes the theme's colours. */
@media screen and (forced-colors: active) {
  .name, .cut .name, .cut .numeral { fill: CanvasText }
  .cut circle { fill: Canvas }
}
