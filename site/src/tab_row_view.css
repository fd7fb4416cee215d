.tab-row { position: relative; flex: 1 1 0; min-width: 0 }

.more {
  position: absolute;
  inset-block: 0;
  display: flex;
  align-items: center;
  width: var(--arrow-width);
  border-radius: 0;
  color: #f0c04a;
}

.more :global(svg) { width: 22px; height: 22px }

.before {
  left: 0;
  justify-content: start;
  background: linear-gradient(to right, var(--background) 50%, transparent);
}

.after {
  right: 0;
  justify-content: end;
  background: linear-gradient(to left, var(--background) 50%, transparent);
}

@media (max-width: 1240px) {
  .tab-row { flex-basis: 100%; order: 1 }
}
