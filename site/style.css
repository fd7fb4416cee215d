@import "stet/look";

@palette { color: #3f9d63 }

:root {
  --font-heading: "Iowan Old Style", "Palatino Linotype", Palatino, Georgia, serif;
  --radius: 10px;
}

html, body { background: #14241d }

.workshop {
  max-width: 1000px;
  margin: 0 auto;
  padding: 14px 24px 24px;
  background: none;
}
