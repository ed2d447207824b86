.trophy { container-type: inline-size; print-color-adjust: exact }
.cup { display: block; width: max(61%, 12rem); margin-inline: auto; overflow: visible }

.tier {
  display: flex;
  flex-wrap: wrap;
  gap: 0.5rem 0.35rem;
  align-items: start;
  justify-content: center;
  margin-inline: auto;
  padding: 0.5rem 0.3rem;
  border: 1px solid var(--ink);
  border-top: 0.45rem solid #7b4b32;
  border-radius: 3px 3px 0 0;
  background: #5b3524;
}

.tier:nth-of-type(1) { width: max(60%, 12.6rem) }
.tier:nth-of-type(2) { width: max(78%, 13.2rem) }
.tier:nth-of-type(3) { width: max(96%, 13.8rem) }

.ledge { display: flex; flex: 1 0 100%; flex-wrap: wrap; gap: 0.2rem; align-items: end; justify-content: center }
.ledge p { flex: 1 0 100%; color: var(--gold); font-size: 0.75rem; letter-spacing: 0.12em; text-align: center; text-transform: uppercase }
.ledge svg { width: min(14%, 3.6rem); padding: 2px; border-radius: 3px; background: #dfe3e8 }

.plate { flex: 0 0 max(17.5cqw, 5.6rem); text-align: center; line-height: 1.2 }
.added .plate { flex-basis: max(28cqw, 5.6rem) }
.prize { padding: 0.2rem 0.1rem 1.3rem; border-radius: 3px; background: #e6c56a; font-size: 12px; font-style: italic }
.engraved { padding-block: 0.1rem; font-size: 14px; font-weight: bold }
.struck { text-decoration: line-through 1.5px var(--dead) }

/* The first name is cut into the plate, and later ones are on strips that were screwed on in a hurry. */
.prize + .engraved { margin-top: -1.3rem; background: #e6c56a }
.engraved + .engraved { outline: 1px solid var(--ink); background: #f5e3a4; rotate: -3deg }
.engraved + .engraved:nth-child(even) { rotate: 2deg }
