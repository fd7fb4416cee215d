.sheet {
  display: grid;
  grid-template-columns: minmax(0, 1fr);
  gap: 12px;
  align-self: start;
  width: min(100%, 480px);
  margin-inline: auto;
  padding: 14px;
  border: 1px solid var(--border);
  border-radius: 18px;
  background: var(--card);
}

select, input { width: 100% }

.numbers { display: grid; grid-template-columns: repeat(3, minmax(0, 1fr)); gap: 8px }

.buttons { display: flex; flex-wrap: wrap; gap: 6px }
.buttons > :last-child { margin-left: auto }
