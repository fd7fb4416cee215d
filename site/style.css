@import "stet/look";

@palette { color: #f0c04a }

:root, .dark {
  --font-heading: "Iowan Old Style", "Palatino Linotype", Palatino, Georgia, serif;
  --radius: 10px;
}

html, body { background: #14241d }

.workshop {
  --background: #14241d;
  --card: #1d3329;
  --muted: #274135;
  --secondary: #274135;
  --popover: #1d3329;
  --input: #5d806a;
  --accent: #2f4d3f;
  --border: #35543f;
  --muted-foreground: #b3c7b6;

  /* The table is as wide as it can be while the buzzer below it stays in the window. */
  --table-width: max(620px, (100dvh - 220px - var(--warning-height, 0px)) * 1028 / 668);
  --bench-width: clamp(340px, 46dvh, 460px);

  /* The table and the belly take every swipe, so however short the window is, they leave this much
     of it. That's room for a row of buttons, and for a finger to scroll above or below. */
  --tallest-picture: calc(100svh - 112px);
  --widest-table: calc(var(--tallest-picture) * 1028 / 668);

  display: grid;
  grid-template-columns: minmax(0, 1fr);
  gap: 10px;
  max-width: max(1400px, var(--table-width) + var(--bench-width) + 70px);
  margin: 0 auto;
  padding: 12px 24px 14px;
  background: none;
}

.workshop:has(.warning) { --warning-height: 40px }
.workshop > header { display: flex; flex-wrap: wrap; gap: 2px 20px; align-items: center; min-width: 0 }
.workshop h1 { margin: 0; color: #f6ecd0; font-size: 26px; white-space: nowrap }

.panel { margin: 0; padding: 0 }

.floor {
  display: grid;
  grid-template-columns: minmax(0, var(--table-width)) var(--bench-width);
  gap: 22px;
  justify-content: center;
}

.play-area { display: grid; grid-template-columns: minmax(0, 1fr); gap: 10px; align-content: start }
.stage { position: relative; margin-bottom: 10px }

@media (max-width: 1400px) {
  .workshop h1 { font-size: 22px }
}

@media (max-width: 980px) {
  .workshop { padding: 10px 10px 20px }
  .floor { grid-template-columns: minmax(0, 1fr); gap: 6px }
  .workshop > header { column-gap: 4px }
  .workshop h1 { font-size: clamp(17px, 5.4vw, 26px) }
  .play-area { margin-bottom: 6px }
  .bench { width: min(100%, 480px); margin-inline: auto }
}

/* On a phone that's held sideways, a thumb can scroll at either edge. */
@media (max-width: 980px) and (max-height: 640px) and (min-aspect-ratio: 3 / 2) {
  .floor { margin-inline: 34px }
}
