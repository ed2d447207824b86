.masthead, main { padding-inline: max(1rem, (100% - 72rem) / 2) }

.masthead {
  display: flex;
  flex-wrap: wrap;
  gap: 0.4rem 2rem;
  align-items: center;
  justify-content: space-between;
  padding-block: 0.6rem;
  border-bottom: 4px double var(--gold);
  background: var(--club);
}

hgroup { gap: 0 }
h1 { color: var(--sheet); font-size: 1.6rem; line-height: 1.1 }
hgroup p { margin: 0; color: var(--gold); font-size: 0.72rem; letter-spacing: 0.16em; text-transform: uppercase }
main { padding-block: 1rem 2rem; outline: none }
.aside { margin-bottom: 1rem }
footer { display: flex; flex-wrap: wrap; gap: 0.8rem 2.5rem; justify-content: center; padding-bottom: 1.5rem }
#top { min-height: 100dvh }
main :global([role="tabpanel"]) { margin: 0; padding: 0 }

.masthead :global([role="tablist"]) { gap: 0.3rem; margin: 0; border: 0; box-shadow: none }

.masthead :global([role="tab"]) {
  padding: 0.3rem 0.8rem;
  border: 0;
  border-radius: var(--radius);
  outline-color: #fff;
  color: var(--sheet);
  box-shadow: none;
}

.masthead :global([role="tab"][aria-selected="true"]) { background: var(--gold); color: var(--ink) }

@media (max-width: 380px) { .masthead :global([role="tab"]) { padding-inline: 0.35rem; font-size: 0.9rem } }

@media print {
  .masthead, #top { background: none }
  footer, .notice, .masthead :global([role="tablist"]) { display: none }
  h1, hgroup p { color: var(--ink) }
}
