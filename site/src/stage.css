.stage {
  position: relative;
  container-type: size;
  overflow: hidden;
  background: #6b4526;
}

canvas {
  position: absolute;
  width: 100%;
  height: 100%;
}

/* It's on the floor, in the corner of the picture's square that's farthest from "Full speed". */
.undo {
  --size: clamp(44px, 12.5cqmin, 64px);
  position: absolute;
  top: calc(50% - 48.5cqmin);
  left: max(4px, 50% - 36cqmin - var(--size));
  flex-direction: column;
  align-items: center;
  gap: 0;
  width: var(--size);
  height: var(--size);
  padding: 0;
  border: none;
  font-size: clamp(13px, 3.6cqmin, 15px);
  font-weight: 700;
  color: var(--ink);
  background: var(--paper);
  box-shadow: 0 2px 0 rgb(44 26 12 / 0.45);
  /* Two quick taps go back two moves, and don't zoom. */
  touch-action: manipulation;
}

.undo:hover {
  background: #fff0b8;
}

.undo[aria-disabled="true"] {
  opacity: 0.5;
  background: var(--paper);
  box-shadow: none;
}

/* The drum stays in view while the notebook scrolls under it, so the dashed loop can be watched. */
@media (max-width: 640px), (orientation: portrait) {
  .stage {
    position: sticky;
    top: 0;
    z-index: 1;
    height: var(--stage-height);
  }
}
