.pictures, canvas {
  position: absolute;
  inset: 0;
  width: 100%;
  height: 100%;
}

.pictures { transition: filter 0.35s }

.dimmed { filter: brightness(0.55) saturate(0.55) }
