/* The answer comes beside the button, where it's in view and pushes nothing down. */
.asking {
  display: flex;
  flex-wrap: wrap;
  align-items: center;
  gap: 0.25rem 0.75rem;
}

.priced {
  min-height: 2.7rem;
  font-weight: 700;
}

.priced[aria-disabled="true"] {
  opacity: 0.5;
}

.reply {
  display: flex;
  flex: 1 1 6rem;
  flex-wrap: wrap;
  align-items: baseline;
  gap: 0 0.6rem;
  line-height: 1.3;
}

small {
  flex-basis: 100%;
  font-size: 0.9rem;
  color: var(--faint-ink);
}

.answers ol {
  margin-block: 0.3rem 0;
}

.answers li {
  margin: 0;
}
