.bench {
  display: grid;
  gap: 8px;
  align-content: start;
  padding: 8px 14px 14px;
  border: 1px solid var(--border);
  border-radius: 18px;
  background: var(--card);
}

.cast { display: flex; justify-content: center; gap: 0; overflow: visible }

.cast :global([role="tab"]) {
  flex: 0 1 72px;
  flex-direction: column;
  gap: 3px;
  min-width: 0;
  height: auto;
  padding: 6px 0;
  font-size: 12px;
}

.token {
  width: 20px;
  height: 20px;
  border-radius: 50%;
  box-shadow: inset 0 0 0 3px rgb(0 0 0 / 0.28);
}

.work { display: grid; gap: 10px; margin: 0; padding: 0 }

.forecast { display: grid; grid-template-columns: repeat(3, 1fr); gap: 6px; margin: 0 }

.forecast div {
  display: block;
  padding: 5px 0 6px;
  border-top: 3px solid var(--tuft);
  border-radius: 0 0 8px 8px;
  background: color-mix(in srgb, var(--tuft) 16%, transparent);
  line-height: 1.3;
  text-align: center;
}

.forecast dt { color: color-mix(in srgb, var(--tuft) 45%, white); font-size: 12px }
.forecast dd { margin: 0; font-size: 13px; font-weight: 600 }

.hands-off { margin: 6px 0; color: var(--muted-foreground); font-style: italic; text-align: center }
