.minute {
  position: sticky;
  bottom: 0.5rem;
  display: flex;
  flex-wrap: wrap;
  gap: 0.5rem 1.5rem;
  align-items: center;
  padding: 0.7rem 1.1rem;
  border-radius: var(--radius);
  background: var(--club);
  color: var(--sheet);
  box-shadow: 0 2px 14px #0005;
}

.minute div { flex: 1 1 20rem }
.wording { font-size: 1.05rem; font-style: italic }
.advice { color: var(--gold) }
.link { margin-left: 0.5rem; color: var(--sheet); font: inherit; outline-color: #fff }
.sign { border: 0; background: var(--gold); color: var(--ink); font-weight: bold; outline-color: #fff }

@media (max-width: 760px) {
  .minute, .wording { font-size: 0.88rem; line-height: 1.25 }
  .sign { width: 100% }
}

@media (max-height: 480px) { .minute { position: static } }
