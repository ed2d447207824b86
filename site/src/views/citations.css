.opening { margin-top: 0.2rem; padding-top: 0.6rem; border-top: 1px dashed var(--line) }

.citation {
  display: grid;
  grid-template-columns: min(7.5rem, 28%) 1fr;
  gap: 0.5rem 0.7rem;
  align-items: start;
  padding: 0.6rem;
  border: 1px solid var(--line);
  border-radius: var(--radius);
  outline: none;
  background: #fff;
}

.unanswered { border-color: #b98b1c; box-shadow: 0 0 0 3px var(--highlighter) }
.framed { border-width: 1px }
.words { font-size: 0.95rem; line-height: 1.3 }
header { display: flex; flex-wrap: wrap; gap: 0 0.5rem; align-items: center; justify-content: space-between }

.force {
  padding: 0.1rem 0.45rem;
  border: 1px solid;
  border-radius: 3px;
  font-size: 0.7rem;
  font-weight: bold;
  letter-spacing: 0.1em;
  text-transform: uppercase;
}

.force-binding { border-color: var(--ink); background: var(--ink); color: var(--gold) }
.force-stretched { border-style: dashed; color: var(--faint-ink) }

.answers { display: flex; flex-wrap: wrap; grid-column: 1 / -1; gap: 0.4rem; align-items: center; justify-content: end }
.answer { flex-grow: 1 }
