.close-up {
  position: relative;
  width: min(100%, max(270px, 100dvh - 385px), var(--tallest-picture) * 130 / 122);
  aspect-ratio: 130 / 122;
  margin-inline: auto;
  border-radius: 14px;
  background: radial-gradient(closest-side, #3b6350, transparent);
  user-select: none;
}

canvas, .cover {
  position: absolute;
  inset: 0;
  width: 100%;
  height: 100%;
}

.cover { cursor: pointer }
.grooming { overflow: clip; cursor: crosshair; touch-action: none }
.flipped { background: radial-gradient(closest-side, #6d8f5f, transparent) }

.marker {
  position: absolute;
  aspect-ratio: 1;
  translate: -50% -50%;
  border-radius: 50%;
  pointer-events: none;
}

.reach { border: 2px dashed rgb(40 25 10 / 0.6); background: rgb(255 255 255 / 0.18) }

.tuft { position: absolute; inset: 0; width: 100%; height: 100%; min-height: 0; border-radius: 50% }
.tuft:focus-visible { outline: 3px solid #14241d }
