.toolbar { display: flex; gap: 2px; margin-left: auto }
.toolbar :global(button) { width: 34px; height: 34px }
.toolbar :global(svg) { width: 19px; height: 19px }
.toolbar :global([aria-pressed="true"]) { background: var(--ivory); color: var(--on-ivory) }
