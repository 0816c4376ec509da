.help {
  width: 38rem;
  color: var(--ink);
  background: var(--paper);
}

h2 {
  margin-block-end: 0.5rem;
  font-size: 1.5rem;
  outline: none;
}

p {
  color: inherit;
}

.examples {
  display: grid;
  grid-template-columns: repeat(3, minmax(0, 1fr));
  gap: 0.75rem;
  margin-block: 0.9rem;
}

figure {
  margin: 0;
  text-align: center;
}

figure :global(svg) {
  width: min(100%, 8rem);
  margin-inline: auto;
}

figcaption {
  font-size: 0.88rem;
  color: var(--faint-ink);
}

h3 {
  margin-block: 0.9rem 0.3rem;
  font-size: 1.2rem;
}

.tugs-of-war {
  display: flex;
  flex-wrap: wrap;
  align-items: center;
  justify-content: center;
  gap: 0.25rem 1.5rem;
  margin-block: 0.6rem;
  text-align: start;
}

.tugs-of-war :global(svg) {
  width: 13rem;
  margin: 0;
}

footer {
  display: flex;
  align-items: center;
  justify-content: end;
  gap: 1rem;
}

.keys {
  flex: 1;
  font-size: 0.88rem;
}
