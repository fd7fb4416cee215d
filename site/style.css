@import "stet/look";

@palette { color: #f0c04a }

:root, .dark {
  --font-heading: "Iowan Old Style", "Palatino Linotype", Palatino, Georgia, serif;
  --radius: 10px;
}

html, body { background: #14241d }

.workshop {
  --background: #14241d;
  --card: #1d3329;
  --muted: #274135;
  --accent: #2f4d3f;
  --border: #35543f;
  --muted-foreground: #b3c7b6;
  display: grid;
  gap: 20px;
  max-width: 1000px;
  margin: 0 auto;
  padding: 14px 24px 24px;
  background: none;
}
