.log {
  display: grid;
  gap: 0.4rem;
}

.nothing {
  color: var(--faint-ink);
}

ol {
  display: grid;
  gap: 0.45rem;
  margin: 0;
  padding: 0;
  list-style: none;
}

li {
  display: grid;
  grid-template-columns: 6rem 1fr;
  align-items: center;
  gap: 0.75rem;
  margin: 0;
  padding: 0.15rem 0.75rem 0.15rem 0.3rem;
  border: 1px solid var(--ruling);
  border-radius: var(--radius);
  background: var(--paper);
}

li.current {
  border-color: #d08a00;
  box-shadow: 0 0 0 1px #d08a00;
}

.findings {
  display: grid;
  gap: 0.15rem;
}

.foot {
  display: flex;
  align-items: baseline;
  justify-content: space-between;
  font-size: 0.9rem;
}

.foot small {
  font-size: inherit;
  color: var(--faint-ink);
}

text {
  font-size: 15px;
  font-weight: 700;
  text-anchor: middle;
  dominant-baseline: central;
}

.face, .spoke {
  fill: white;
  stroke: var(--ruling);
}

.loop {
  fill: var(--honey);
  stroke: #b4500a;
  stroke-width: 1.5;
  stroke-linejoin: round;
}

.steady {
  fill: none;
  stroke: #2c7a3f;
  stroke-width: 2.5;
}
