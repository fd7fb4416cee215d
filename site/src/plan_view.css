.plan {
  width: min(100%, var(--widest-table));
  margin-inline: auto;
  border-radius: 18px;
  touch-action: none;
  user-select: none;
  cursor: grab;
}

.carrying { cursor: grabbing }

/* The page scrolls to the layout as that takes the focus, and must bring Play and Undo along. */
@media (orientation: landscape) {
  .plan { scroll-margin-block: 56px 36px }
}
