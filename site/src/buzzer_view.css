.buzzer {
  display: grid;
  grid-template-columns: auto minmax(0, 1fr);
  gap: 4px 20px;
  align-items: center;
}

.pads {
  display: grid;
  grid-row: span 2;
  grid-template-columns: repeat(4, minmax(0, 92px));
  gap: 8px;
}

.pad {
  --tuft: var(--ivory);
  position: relative;
  display: flex;
  flex-direction: column;
  gap: 1px;
  height: 62px;
  padding: 0;
  border: 2px solid var(--tuft);
  border-radius: 14px;
  background: color-mix(in srgb, var(--tuft) 12%, var(--background));
  box-shadow: 0 4px 0 color-mix(in srgb, var(--tuft) 45%, black);
  color: var(--foreground);
  font-weight: 700;
  transition: translate 60ms, box-shadow 60ms;
}

/* Each rhythm's key sits in the corner of its pad, where there's likely to be a keyboard. */
.pad kbd {
  position: absolute;
  top: 2px;
  left: 7px;
  min-width: 0;
  padding: 0;
  border: 0;
  background: none;
  box-shadow: none;
  color: inherit;
  font-size: 10px;
  opacity: 0.75;
}

@media (pointer: coarse) {
  .pad kbd { display: none }
}

.pad small { color: inherit; font-size: 11px; font-weight: 400 }

.pad[aria-pressed="true"] {
  translate: 0 3px;
  background: color-mix(in srgb, var(--tuft) 85%, white);
  box-shadow: 0 1px 0 color-mix(in srgb, var(--tuft) 45%, black), 0 0 18px -2px var(--tuft);
  color: var(--on-ivory);
}

.dial { display: grid }

/* The slider's thumb stops half its width from each end, and the humps line up with that. */
.dial svg { width: calc(100% - 16px); height: 32px; margin: 0 8px -6px }
.dial input { position: relative; width: 100%; height: 18px; min-height: 0; margin: 0; accent-color: var(--ivory) }

.needle { stroke: white; stroke-width: 3px; vector-effect: non-scaling-stroke }

.report { margin: 0; color: var(--muted-foreground); font-size: 13px; text-align: center }

@media (max-width: 700px) {
  .buzzer { grid-template-columns: minmax(0, 1fr); gap: 10px }
  .pads { grid-row: auto; grid-template-columns: repeat(4, minmax(0, 1fr)) }
}

/* A very short window has no room for the dial and its sentence below the pads, so they go beside
   them, if it's wide enough for both. */
@media (min-width: 540px) and (max-height: 480px) {
  .buzzer { grid-template-columns: auto minmax(0, 1fr); gap: 4px 14px; align-items: start }
  .pads { grid-row: span 2; grid-template-columns: repeat(4, clamp(72px, 9vw, 92px)); gap: 6px }
}
