figure { display: grid; gap: 5px; margin: 0; font-size: 12.5px; line-height: 1.3 }
figcaption { margin: 0; color: var(--muted-foreground); font-size: inherit; text-align: center }
canvas { width: 100%; aspect-ratio: 312 / 72; border-radius: 6px }

.legend {
  display: grid;
  grid-template-columns: repeat(3, 1fr);
  margin: 0;
  padding: 0;
  font-variant-numeric: tabular-nums;
}

li { display: flex; gap: 5px; align-items: center; margin: 0; padding-left: 4px; white-space: nowrap }
.swatch { flex: none; width: 12px; height: 12px; border: 1px solid #c9b176; border-radius: 50% }
