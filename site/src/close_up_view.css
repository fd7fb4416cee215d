.close-up {
  --belly-ratio: 130 / 122;

  /* The belly is as large as it can be while the whole bench stays in the window. With their gaps,
     the header takes 60px, the bench's tabs and button 111px, its tools 156px, and its forecast and
     the page's foot 75px. On a small laptop the belly is about 17px wider than the height that
     those leave. */
  --width-that-fits: calc(100dvh - 385px);

  position: relative;
  width: min(100%, max(270px, var(--width-that-fits)), var(--tallest-picture) * var(--belly-ratio));
  aspect-ratio: var(--belly-ratio);
  margin-inline: auto;
  border-radius: 14px;
  background: radial-gradient(closest-side, #3b6350, transparent);
  user-select: none;
}

canvas, .cover {
  position: absolute;
  inset: 0;
  width: 100%;
  height: 100%;
}

.cover { cursor: pointer }
.grooming { overflow: clip; cursor: crosshair; touch-action: none }
.flipped { background: radial-gradient(closest-side, #6d8f5f, transparent) }

.marker {
  position: absolute;
  aspect-ratio: 1;
  translate: -50% -50%;
  border-radius: 50%;
  pointer-events: none;
}

.reach { border: 2px dashed rgb(40 25 10 / 0.6); background: rgb(255 255 255 / 0.18) }

.tuft { position: absolute; inset: 0; width: 100%; height: 100%; min-height: 0; border-radius: 50% }
.tuft:focus-visible { outline: 3px solid var(--workshop-green) }
