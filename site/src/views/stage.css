.stage {
  position: relative;
  overflow: hidden;
}

canvas {
  position: absolute;
  inset: 0;
  width: 100%;
  height: 100%;
}

.scene { transition: filter 0.35s }

.previewing .scene { filter: brightness(0.55) saturate(0.55) }

.over-branch { cursor: pointer }

.wire { touch-action: none }
.wire.over-branch { cursor: grab }

.ghosts { pointer-events: none }
