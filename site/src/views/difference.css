.comparison { width: min(50rem, 100vw - 1rem); max-width: none }
.cases { display: grid; grid-template-columns: repeat(2, minmax(0, 1fr)); gap: min(1rem, 2vw); margin-top: 0.8rem }
.case { display: grid; gap: 0.3rem; align-content: start }

.case button {
  position: relative;
  flex-wrap: wrap;
  justify-content: space-between;
  height: auto;
  padding: 0.3rem 0.6rem;
  text-align: start;
  white-space: normal;
}

.decided { background: var(--highlighter) }

/* The member's reply stays in sight while a long list of facts scrolls, and mustn't hide the focus. */
.comparison { scroll-padding-bottom: 11rem }

.reply {
  position: sticky;
  bottom: 0;
  display: flex;
  flex-wrap: wrap;
  gap: 0.5rem;
  align-items: center;
  justify-content: space-between;
  padding-top: 0.8rem;
  background: var(--sheet);
  box-shadow: 0 2rem var(--sheet);
}

@media (max-width: 480px) {
  .comparison { scroll-padding-bottom: 15rem }
  h3 { font-size: 0.9rem }
}
