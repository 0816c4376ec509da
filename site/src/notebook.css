.notebook {
  display: grid;
  gap: 0.4rem;
}

.title {
  display: flex;
  align-items: baseline;
  justify-content: space-between;
}

.sheet {
  display: grid;
  gap: 3px;
  padding: 0.5rem 0.6rem;
  border: 1px solid var(--ruling);
  border-radius: var(--radius);
  background: var(--paper);
}

.line {
  display: grid;
  grid-template-columns: 5.2rem repeat(8, minmax(0, 1fr));
  align-items: center;
  gap: 3px;
}

.tag {
  justify-self: center;
  width: 1.6rem;
  border-radius: 50%;
  font-weight: 700;
  line-height: 1.6rem;
  text-align: center;
  color: white;
}

.weight {
  display: flex;
  align-items: baseline;
  gap: 0.35rem;
  white-space: nowrap;
}

.weight small {
  font-size: 0.78rem;
  color: var(--faint-ink);
}

.weight .too-many {
  font-weight: 700;
  color: #b3261e;
}

.cell {
  display: block;
  height: 1.75rem;
  border-radius: 6px;
  text-align: center;
  color: #a88f60;
  background: #f7eed6;
}

.cell:hover {
  color: var(--pencil);
  background: #dde8f7;
}

.cell[aria-pressed="true"] {
  font-weight: 700;
  color: white;
  background: var(--pencil);
}

.caption {
  font-size: 0.85rem;
  color: var(--faint-ink);
}

@media (max-width: 640px) {
  .line { grid-template-columns: 2.7rem repeat(8, minmax(0, 1fr)); }
  .weight { flex-direction: column; gap: 0; line-height: 1.15; }
  .cell { height: 2.3rem; }
}
