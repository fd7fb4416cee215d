.plan {
  width: min(100%, var(--widest-table));
  margin-inline: auto;
  border-radius: 18px;
  touch-action: none;
  user-select: none;
  cursor: grab;

  /* The page scrolls to this as it takes the focus, and must bring Play and Undo along. */
  scroll-margin-block: 56px 36px;
}

.carrying { cursor: grabbing }
