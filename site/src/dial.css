text {
  font-size: 15px;
  font-weight: 700;
  text-anchor: middle;
  dominant-baseline: central;
}

.face, .spoke {
  fill: white;
  stroke: var(--ruling);
}

.loop {
  fill: var(--honey);
  stroke: #b4500a;
  stroke-width: 1.5;
  stroke-linejoin: round;
}

.steady {
  fill: none;
  stroke: #2c7a3f;
  stroke-width: 2.5;
}

.tug {
  stroke: white;
  stroke-width: 1.2;
  stroke-linejoin: round;
  paint-order: stroke;
}

.predicted {
  fill: none;
  stroke: var(--pencil);
  stroke-width: 1.5;
  stroke-dasharray: 3 2.5;
}
