.stage {
  position: relative;
  overflow: hidden;
}

canvas {
  position: absolute;
  inset: 0;
  width: 100%;
  height: 100%;
}

.scene { transition: filter 0.35s }

.previewing {
  cursor: pointer;

  .scene { filter: brightness(0.5) saturate(0.55) }
}

.ghosts { pointer-events: none }
