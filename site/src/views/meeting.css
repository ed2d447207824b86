h2 { color: var(--club); font-size: 2.6rem }
.record { display: grid; grid-template-columns: repeat(4, 1fr); gap: 0.5rem; width: 100%; text-align: center }
.record div { display: flex; flex-direction: column-reverse; justify-content: start }
dt { margin: 0; color: var(--faint-ink); font-size: 0.85rem; line-height: 1.15 }
dd { font-size: 2rem; font-weight: bold; line-height: 1.1 }
.business { display: flex; flex-wrap: wrap; gap: 0.5rem }

/* In one column, the trophy is too tall to come before the business. */
@media screen and (max-width: 760px) { .story { order: -1 } }
