@import "stet/look";

@palette { color: #f0c04a }

:root, .dark {
  --font-heading: "Iowan Old Style", "Palatino Linotype", Palatino, Georgia, serif;
  --radius: 10px;
}

html, body { background: #14241d }

.workshop {
  --background: #14241d;
  --card: #1d3329;
  --muted: #274135;
  --accent: #2f4d3f;
  --border: #35543f;
  --muted-foreground: #b3c7b6;
  display: grid;
  gap: 12px;
  margin: 0 auto;
  padding: 14px 24px 24px;
  background: none;
}

/* The table is as wide as it can be while the buzzer below it stays in the window. */
.floor {
  display: grid;
  grid-template-columns: minmax(0, max(620px, (100dvh - 220px) * 1028 / 668)) 340px;
  gap: 22px;
  justify-content: center;
}

.play-area { display: grid; gap: 20px; align-content: start }

@media (max-width: 980px) {
  .workshop { padding: 10px 10px 20px }
  .floor { grid-template-columns: minmax(0, 1fr); gap: 14px }
}
