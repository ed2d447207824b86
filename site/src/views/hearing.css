.hearing { display: grid; gap: 1rem }
.replay { position: absolute; top: 0.5rem; left: 0.5rem; font-size: 0.8rem }
.story { font-size: 1.1rem }
.aside { font-size: 1rem }
.aim { padding-left: 0.7rem; border-left: 4px solid var(--gold); font-size: 1rem }
.question { font-weight: bold }
.sides { display: grid; grid-template-columns: 1fr 1fr; gap: 1rem; align-items: start }

@media (max-width: 760px) { .sides { grid-template-columns: minmax(0, 1fr) } }
@media (prefers-reduced-motion: reduce) { .replay { display: none } }
