.masthead, main { padding-inline: max(1rem, (100% - 72rem) / 2) }

.masthead {
  display: flex;
  flex-wrap: wrap;
  gap: 0.4rem 2rem;
  align-items: center;
  justify-content: space-between;
  padding-block: 0.6rem;
  border-bottom: 4px double var(--gold);
  background: var(--club);
}

hgroup { gap: 0 }
h1 { color: var(--sheet); font-size: 1.6rem; line-height: 1.1 }
hgroup p { margin: 0; color: var(--gold); font-size: 0.72rem; letter-spacing: 0.16em; text-transform: uppercase }
main { padding-block: 1rem 2rem; outline: none }
