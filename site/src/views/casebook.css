.casebook { display: grid; grid-template-columns: minmax(0, 1fr); gap: 1rem }
header { display: flex; flex-wrap: wrap; gap: 0.5rem; align-items: center; justify-content: space-between }
h3 { margin-block: 0.5rem 1rem; border-bottom: 4px double var(--gold); color: var(--club); font-size: 1.6rem; break-after: avoid }
ol { display: grid; grid-template-columns: repeat(auto-fill, minmax(min(19rem, 100%), 1fr)); gap: 1rem; padding: 0 }

.entry { display: flex; flex-direction: column; gap: 0.4rem; line-height: 1.3; break-inside: avoid }
.picture { margin-bottom: 0.4rem; rotate: -0.8deg }
.entry:nth-child(even) .picture { rotate: 0.8deg }
h4 { font-size: 1.3rem }
.held { font-weight: bold }
.treatment { font-size: 0.9rem; font-style: italic }
.standing { margin-top: auto; padding-top: 0.4rem; border-top: 1px solid var(--line); color: var(--counts) }

.fallen { background: #eee6d2 }
.fallen .picture { filter: sepia(0.9); opacity: 0.7 }
.fallen .held { font-weight: normal; text-decoration: line-through var(--dead) }
.fallen .standing { color: var(--dead) }

/* The entry that a knot has led to. */
.entry { outline: none; scroll-margin-top: 1rem }
@media screen { .entry:focus { outline: 3px solid var(--club) } }

@media print {
  button { display: none }
  ol { grid-template-columns: 1fr 1fr }
}
