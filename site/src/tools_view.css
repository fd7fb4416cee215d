.tools { display: grid; gap: 6px }

/* There's room for two lines, so that nothing moves when the tool changes. */
.advice { min-height: 2.6em }

.extras {
  display: grid;
  grid-template-columns: 4.6em minmax(0, 1fr) auto auto auto;
  gap: 4px;
  align-items: center;
}

.extras label { font-size: 13px; white-space: nowrap }
.extras input { width: 100%; min-height: 0; margin: 0 }
