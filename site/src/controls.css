.controls {
  display: grid;
  gap: 0.7rem;
}

/* A count that doesn't fit beside the title goes under it. */
.batch {
  display: flex;
  flex-wrap: wrap;
  justify-content: space-between;
  align-items: baseline;
  gap: 0.15rem 1rem;
}

.batch h2 {
  font-size: 1.6rem;
}

.tally {
  font-weight: 600;
  color: var(--faint-ink);
}

.riddle {
  flex-basis: 100%;
}

/* It's tall enough for two lines of advice, so the buttons and the notebook stay where they are. */
.advice {
  --jar-height: 2.6rem;
  display: flex;
  justify-content: space-between;
  gap: 0.75rem;
  min-height: 5.9rem;
  padding: 0.6rem 0.85rem;
  border: 1px solid var(--ruling);
  border-radius: var(--radius);
  background: var(--paper);
}

.advice :global(.jars) {
  align-self: center;
}

.advice.harvested {
  border-color: #dc9a12;
  background: #fff0b8;
}

.advice.walked_off {
  border-color: #d08a78;
  background: #fde7de;
}

.advice strong {
  font-size: 1.1rem;
}

.actions {
  display: flex;
  gap: 0.6rem;
}

.actions button {
  flex: 1;
  align-items: center;
  padding-block: 0;
  height: 2.9rem;
  border: none;
  font-size: 1rem;
  font-weight: 700;
  box-shadow: 0 2px 0 rgb(44 26 12 / 0.45);
}

.actions button:hover {
  filter: brightness(1.08);
}

.actions button[aria-disabled="true"] {
  opacity: 0.5;
  filter: none;
  box-shadow: none;
}

.green {
  color: white;
  background: #2f6b5e;
}

.golden {
  color: var(--ink);
  background: linear-gradient(#ffd35c, #f0a510);
}

/* On a phone the buttons come first, so that they're in view with the drum. */
@media (max-width: 640px) {
  .actions { order: -2; }
  .advice { order: -1; }
  .batch { order: 1; }
}
