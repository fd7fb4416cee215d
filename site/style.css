@import "stet/look";

@palette { color: #f0c04a }

:root, .dark {
  --font-heading: "Iowan Old Style", "Palatino Linotype", Palatino, Georgia, serif;
  --radius: 10px;

  --workshop-green: #14241d;
  --title-color: #f6ecd0;
  --ivory: #e9dfc4;
  --on-ivory: #101a14;
  --lettuce: #b9e58a;

  /* The shape of the table's picture, which is picture_width by picture_height in scenery.stet. */
  --table-ratio: 1028 / 668;
}

html, body { background: var(--workshop-green) }

.workshop {
  --background: var(--workshop-green);
  --card: #1d3329;
  --muted: #274135;
  --secondary: #274135;
  --popover: #1d3329;
  --input: #5d806a;
  --accent: #2f4d3f;
  --border: #35543f;
  --muted-foreground: #b3c7b6;

  /* The table is as wide as it can be while the buzzer below it stays in the window. With their
     gaps, the header takes 60px, the brief 50px, and the buzzer and the page's foot 101px. The
     other 9px are spare. */
  --height-around-table: 220px;
  --table-width: max(620px, (100dvh - var(--height-around-table) - var(--warning-height, 0px)) * var(--table-ratio));
  --bench-width: clamp(340px, 46dvh, 460px);

  /* The table and the belly take every swipe, so however short the window is, they leave this much
     of it. That's room for a row of buttons, and for a finger to scroll above or below. */
  --tallest-picture: calc(100svh - 112px);
  --widest-table: calc(var(--tallest-picture) * var(--table-ratio));

  display: grid;
  grid-template-columns: minmax(0, 1fr);
  gap: 10px;
  max-width: max(1400px, var(--table-width) + var(--bench-width) + 70px);
  margin: 0 auto;
  padding: 12px 24px 14px;
  background: none;
}

.workshop:has(.warning) { --warning-height: 40px }
.workshop > header { display: flex; flex-wrap: wrap; gap: 2px 20px; align-items: center; min-width: 0 }
.workshop h1 { margin: 0; color: var(--title-color); font-size: 26px; white-space: nowrap }

.panel { margin: 0; padding: 0 }

.floor {
  display: grid;
  grid-template-columns: minmax(0, var(--table-width)) var(--bench-width);
  gap: 22px;
  justify-content: center;
}

.play-area { display: grid; grid-template-columns: minmax(0, 1fr); gap: 10px; align-content: start }
.stage { position: relative; margin-bottom: 10px }

/* The bench's tools and a tortoise's roles are each a row of choices, with advice below it. */
.segmented { display: grid; grid-auto-columns: 1fr; grid-auto-flow: column; width: 100% }
.segmented button { justify-content: center }
.segmented [aria-pressed="true"] { background: var(--ivory); color: var(--on-ivory) }
.advice { margin: 0; color: var(--muted-foreground); font-size: 13px; line-height: 1.3; text-align: center }

@media (max-width: 1400px) {
  .workshop h1 { font-size: 22px }
}

@media (max-width: 980px) {
  .workshop { padding: 10px 10px 20px }
  .floor { grid-template-columns: minmax(0, 1fr); gap: 6px }
  .workshop > header { column-gap: 4px }
  .workshop h1 { font-size: clamp(17px, 5.4vw, 26px) }
  .play-area { margin-bottom: 6px }
  .bench { width: min(100%, 480px); margin-inline: auto }
}

/* In one column that's much wider than it's tall, the table can lie across the whole window, so a
   strip of 44px is kept at each edge for a thumb to scroll on. The page's padding is 10px of it. */
@media (max-width: 980px) and (max-height: 640px) and (min-aspect-ratio: 3 / 2) {
  .floor { margin-inline: calc(44px - 10px) }
}
