.help { width: min(620px, 100% - 20px); background: var(--card) }
.help[open] { display: grid; gap: 10px }
.help > * { margin: 0; color: inherit }
.help > button { color: var(--primary-foreground) }
h2:focus { outline: none }
b { color: var(--primary) }

.keys { display: block; columns: 230px; column-gap: 32px; font-size: 13px }
