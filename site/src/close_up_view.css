.close-up {
  position: relative;
  width: min(100%, var(--close-up-width, 300px));
  aspect-ratio: 130 / 122;
  margin-inline: auto;
  border-radius: 14px;
  background: radial-gradient(closest-side, #3b6350, transparent);
  user-select: none;
}

canvas {
  position: absolute;
  inset: 0;
  width: 100%;
  height: 100%;
}
