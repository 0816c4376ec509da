.stage {
  position: relative;
  container-type: size;
  overflow: hidden;
  background: #6b4526;
}

canvas {
  position: absolute;
  width: 100%;
  height: 100%;
}

/* The drum stays in view while the notebook scrolls under it, so the dashed loop can be watched. */
@media (max-width: 640px), (orientation: portrait) {
  .stage {
    position: sticky;
    top: 0;
    z-index: 1;
    height: var(--stage-height);
  }
}
