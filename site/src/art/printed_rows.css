.printed-row { padding-block: 0.5rem; border-top: 1px solid var(--line); break-inside: avoid }

/* A long name at the end of a row is a little wider than its place. */
.printed-row :global(svg) { overflow: visible }
.loose-end { fill: none; stroke: currentColor }
.tags { display: grid; grid-auto-columns: minmax(0, 1fr); grid-auto-flow: column; align-items: start }
.tag { margin-inline: 1px; padding: 2px; border: 1px solid var(--faint-ink); border-radius: 3px }
.tag p { font-size: 7.5pt; line-height: 1.25; text-align: center }
.tag b { display: block; font-weight: normal; font-style: italic }

@media screen { .printed-row { display: none } }
