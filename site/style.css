@import "stet/look";

@palette { color: #b86e00; gray: warm }

:root {
  --font-heading: "Iowan Old Style", "Palatino Linotype", Palatino, Georgia, "Liberation Serif", serif;
  --font-size: 15px;
  --radius: 10px;
  --ink: #3b2614;
  --faint-ink: #76592f;
  --paper: #fffaec;
  --bench: #f6e9c9;
  --ruling: #e3cf9f;
  --pencil: #27559b;
  --honey: #f5b21b;
  --dark-wood: #2c1a0c;
}

body {
  background: var(--bench);
}

.honey-house {
  display: grid;
  grid-template: auto minmax(0, 1fr) / minmax(0, 1fr);
  height: 100dvh;
  color: var(--ink);
  background: var(--bench);
}

.top {
  display: flex;
  align-items: center;
  gap: 0.5rem 1rem;
  padding: 0.35rem 1.25rem;
  color: var(--paper);
  background: var(--dark-wood);
}

h1, h2, p {
  margin: 0;
}

h1 {
  margin-inline-end: auto;
  font-size: 1.45rem;
  color: #ffd36b;
}

h2 {
  font-family: var(--font-heading);
  font-size: 1.2rem;
  font-weight: 700;
}

.tools {
  display: flex;
}

.tools button {
  color: #e8d5ae;
  background: none;
}

.tools button:hover {
  background: rgb(255 255 255 / 0.12);
}

/* A button that buys a hint. */
.priced {
  border: 1px solid #c79a3e;
  color: var(--ink);
  background: #fff0b8;
}

.priced:hover {
  background: #ffe693;
}

main {
  display: grid;
  grid-template: minmax(0, 1fr) / minmax(0, 1fr) clamp(23rem, 36vw, 31rem);
}

.bench {
  display: flex;
  flex-direction: column;
  gap: 1rem;
  padding: 1rem 1.25rem;
  overflow-y: auto;
}

@media (max-width: 980px) {
  .top {
    flex-wrap: wrap;
    gap: 0.1rem 0.25rem;
    padding-inline: 0.75rem;
  }

  h1 {
    font-size: 1.1rem;
  }
}

/* On a narrow or upright screen, the bench goes under the extractor and the whole page scrolls. */
@media (max-width: 640px), (orientation: portrait) {
  :root {
    --stage-height: min(100vw, 54svh);
    scroll-padding-top: var(--stage-height);
  }

  .honey-house {
    height: auto;
    min-height: 100dvh;
  }

  main {
    display: block;
  }

  .bench {
    padding: 0.75rem;
    overflow-y: visible;
  }
}
