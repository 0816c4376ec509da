.log {
  display: grid;
  gap: 0.4rem;
}

.nothing {
  color: var(--faint-ink);
}

ol {
  display: grid;
  gap: 0.45rem;
  margin: 0;
  padding: 0;
  list-style: none;
}

li {
  display: grid;
  grid-template-columns: 6rem 1fr;
  align-items: center;
  gap: 0.75rem;
  margin: 0;
  padding: 0.15rem 0.75rem 0.15rem 0.3rem;
  border: 1px solid var(--ruling);
  border-radius: var(--radius);
  background: var(--paper);
}

li.current {
  border-color: #d08a00;
  box-shadow: 0 0 0 1px #d08a00;
}

.findings {
  display: grid;
  gap: 0.15rem;
  padding-block: 0.3rem;
}

.ordinal {
  display: inline-block;
  min-width: 1.35rem;
  margin-inline-end: 0.15rem;
  border-radius: 1rem;
  font-size: 0.85rem;
  line-height: 1.35rem;
  text-align: center;
  color: white;
  background: #80633a;
}

.current .ordinal {
  background: #b4500a;
}

.tugs {
  padding-inline-start: 0.5rem;
  border-inline-start: 3px solid var(--honey);
}

.foot, .offer {
  display: flex;
  flex-wrap: wrap;
  align-items: center;
  gap: 0 0.5rem;
  font-size: 0.9rem;
}

.foot small, .offer small {
  font-size: inherit;
  color: var(--faint-ink);
}

.verdict {
  display: inline-flex;
  align-items: center;
  gap: 0.2rem;
  margin-inline-start: auto;
  color: #a3281e;
}

.verdict.fits {
  font-weight: 700;
  color: #256b36;
}
