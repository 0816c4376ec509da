nav {
  display: flex;
  gap: 0.25rem;
}

button {
  display: flex;
  flex-direction: column;
  align-items: center;
  gap: 0.1rem;
  width: 5.4rem;
  padding: 0.25rem 0 0.35rem;
  border-radius: 8px;
  font-size: 0.85rem;
  font-weight: 600;
  color: #e8d5ae;
}

button:hover {
  background: rgb(255 255 255 / 0.1);
}

button[aria-current="true"] {
  color: var(--ink);
  background: var(--bench);
}

@media (max-width: 980px) {
  button { width: 4.6rem; font-size: 0.78rem; }
}

@media (max-width: 780px) {
  nav { order: 1; width: 100%; }
  button { flex: 1; width: auto; }
}
