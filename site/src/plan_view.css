.plan {
  width: min(100%, var(--widest-table));
  margin-inline: auto;
  border-radius: 18px;
  touch-action: none;
  user-select: none;
  cursor: grab;
}

.carrying { cursor: grabbing }

/* The page scrolls to the layout as that takes the focus. In any window that's wider than it's tall,
   that could hide Play and Undo above it, or a refusal below it, so these margins bring them along. */
@media (orientation: landscape) {
  .plan { scroll-margin-block: 56px 36px }
}
