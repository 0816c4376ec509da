.jars {
  flex: none;
  width: auto;
  height: var(--jar-height, 1rem);
}

.glass, .lid, .shine {
  fill: none;
  stroke: currentColor;
  stroke-width: 1.4;
  stroke-linecap: round;
  opacity: 0.4;
}

.full .glass { fill: var(--honey); stroke: #9a5a05; opacity: 1; }
.full .lid { fill: #c8503c; stroke: #8a2c1e; opacity: 1; }
.full .shine { stroke: white; opacity: 0.8; }
