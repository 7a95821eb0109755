.stage {
  position: relative;
  grid-area: stage;
  overflow: hidden;
  outline: none;
  user-select: none;
  -webkit-tap-highlight-color: transparent;

  /* An outline would be hidden by the canvases. */
  &:focus-visible::after {
    content: "";
    position: absolute;
    inset: 4px;
    border: 2px solid var(--ring);
    border-radius: var(--radius);
  }
}

canvas {
  position: absolute;
  inset: 0;
  width: 100%;
  height: 100%;
  pointer-events: none;
}

.weather { transition: opacity 0.35s }
.previewing .weather { opacity: 0 }

.over-branch { cursor: pointer }

.wire { touch-action: none }
.wire.over-branch { cursor: grab }
