.stage {
  position: relative;
  container-type: size;
  overflow: hidden;
  background: #6b4526;
}

canvas {
  position: absolute;
  width: 100%;
  height: 100%;
}
