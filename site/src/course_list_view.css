.courses { display: grid; grid-template-columns: minmax(0, 1fr); gap: 14px; width: min(100%, 760px); margin: 10px auto }
.courses:focus { outline: none }

header { display: flex; gap: 12px; align-items: center; justify-content: space-between }
h2 { margin: 0; color: var(--title-color); font: 700 22px var(--font-heading) }

.courses :global(:is(table, th, td)) { --row-background: var(--workshop-green); background: none }

.name { font-weight: 600; overflow-wrap: anywhere }
.actions { display: flex; gap: 6px; align-items: center; justify-content: end }
