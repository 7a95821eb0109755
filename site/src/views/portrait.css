canvas {
  display: block;
  width: 100%;
  aspect-ratio: 5 / 4;
  contain: size;
  border-radius: var(--radius);
}
