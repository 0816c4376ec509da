.controls {
  display: grid;
  gap: 0.7rem;
}

.batch {
  display: grid;
  grid-template-columns: 1fr auto;
  align-items: baseline;
  gap: 0.15rem 1rem;
}

.batch h2 {
  font-size: 1.6rem;
}

.tally {
  font-weight: 600;
  color: var(--faint-ink);
}

.riddle {
  grid-column: 1 / -1;
}

/* It's tall enough for the longest advice, so the buttons stay where they are. */
.advice {
  min-height: 5.9rem;
  padding: 0.6rem 0.85rem;
  border: 1px solid var(--ruling);
  border-radius: var(--radius);
  background: var(--paper);
}

.advice strong {
  font-size: 1.1rem;
}

.actions {
  display: flex;
  gap: 0.6rem;
}

.actions button {
  flex: 1;
  align-items: center;
  padding-block: 0;
  height: 2.9rem;
  border: none;
  font-size: 1rem;
  font-weight: 700;
  box-shadow: 0 2px 0 rgb(44 26 12 / 0.45);
}

.actions button:hover {
  filter: brightness(1.08);
}

.actions button[aria-disabled="true"] {
  opacity: 0.5;
  filter: none;
  box-shadow: none;
}

.trial-button {
  color: white;
  background: #2f6b5e;
}

/* On a phone the buttons come first, so that they're in view with the drum. */
@media (max-width: 640px) {
  .actions { order: -2; }
  .advice { order: -1; }
}
