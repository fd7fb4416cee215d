.table {
  position: relative;
  touch-action: none;
  user-select: none;
  cursor: grab;
}

.table, .boards { width: min(100%, var(--widest-table)); margin-inline: auto }

.over-tortoise { cursor: pointer }
.dragging { cursor: grabbing }

.boards {
  position: relative;
  aspect-ratio: var(--table-ratio);
  overflow: hidden;
  border-radius: 18px;
  background: #4d8555;
  box-shadow: 0 7px 0 #2c5234, 0 18px 36px rgb(0 0 0 / 0.4);
}

.boards :global(canvas) {
  position: absolute;
  inset: 0;
  width: 100%;
  height: 100%;
}

@media (prefers-reduced-motion: reduce) {
  .boards { translate: none !important }
}
