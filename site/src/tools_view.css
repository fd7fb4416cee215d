.tools { display: grid; gap: 6px }

.segmented { display: grid; grid-template-columns: repeat(3, 1fr); width: 100% }
.segmented button { justify-content: center }
.segmented [aria-pressed="true"] { background: #e9dfc4; color: #101a14 }

.advice {
  min-height: 2.6em;
  margin: 0;
  color: var(--muted-foreground);
  font-size: 13px;
  line-height: 1.3;
  text-align: center;
}

.extras {
  display: grid;
  grid-template-columns: 4.6em minmax(0, 1fr) auto auto auto;
  gap: 4px;
  align-items: center;
}

.extras label { font-size: 13px; white-space: nowrap }
.extras input { width: 100%; min-height: 0; margin: 0 }
