.stamp {
  position: absolute;
  top: 8%;
  left: 4%;
  padding: 0 0.4em;
  border: 0.18em double var(--side);
  border-radius: 0.2em;
  background: #fffbf0d9;
  color: var(--side);
  font-size: 5.5cqw;
  font-weight: bold;
  letter-spacing: 0.1em;
  text-transform: uppercase;
  rotate: -8deg;
}

.remark { display: flex; gap: 0.7rem; align-items: center }

@media (prefers-reduced-motion: no-preference) {
  :global(.announcement) .stamp { animation: thump 0.3s ease-in }
}

@keyframes thump { from { scale: 3; opacity: 0 } }
