.party { display: grid; gap: 0.6rem; border-top: 4px solid var(--side) }
.chosen { outline: 2px solid var(--side); outline-offset: -1px }

header { display: flex; flex-wrap: wrap; gap: 0.4rem 0.7rem; align-items: center }
header div { flex: 1 1 9rem }

.verdict { border: 2px solid var(--side); background: none; color: var(--side); font-weight: bold }
.verdict:hover { background: var(--side-tint) }
.verdict[aria-pressed="true"] { background: var(--side); color: #fff }

.facts { display: flex; flex-flow: row wrap; gap: 0.4rem; margin: 0; padding: 0; list-style: none }
legend { margin-bottom: 0.3rem; color: var(--side); font-weight: bold }
li, label { display: flex; gap: 0.5rem; align-items: center; padding: 0.3rem 0.7rem; border-radius: var(--radius) }
li { background: var(--side-tint) }
label { border: 1px solid var(--side); cursor: pointer }
label input { margin: 0 }
label:has(:checked) { background: var(--highlighter) }

@media (max-width: 480px) { .verdict { width: 100% } }
