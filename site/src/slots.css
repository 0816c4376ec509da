/* This is the square that the picture is fitted to. */
.slots {
  position: absolute;
  inset: 0;
  width: 100cqmin;
  height: 100cqmin;
  margin: auto;
}

.slot {
  position: absolute;
  height: auto;
  aspect-ratio: 1;
  translate: -50% -50%;
  border-radius: 50%;
  background: none;
  cursor: grab;
  touch-action: none;
  -webkit-tap-highlight-color: transparent;
}

.slot:active {
  cursor: grabbing;
}

.slot:focus-visible {
  outline: 3px solid white;
}

.slot:disabled {
  cursor: default;
  touch-action: auto;
}
