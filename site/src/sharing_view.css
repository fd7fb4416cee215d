h2 { margin: 0; color: var(--title-color); font: 700 22px var(--font-heading); overflow-wrap: anywhere }
p { margin: 0 }

.share { width: min(520px, 100% - 20px); background: var(--card) }
.share[open] { display: grid; grid-template-columns: minmax(0, 1fr); gap: 12px }
.share > * { margin: 0 }
.share [role="status"] { min-height: 1.4em; color: var(--lettuce) }

.offer { display: grid; grid-template-columns: minmax(0, 1fr); gap: 12px; width: min(100%, var(--table-width)); margin: 0 auto 10px }
.offer header { display: flex; flex-wrap: wrap; gap: 8px; align-items: center }
.offer header div { flex: 1 1 280px }
