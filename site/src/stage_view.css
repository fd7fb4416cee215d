.stages { gap: 0; border: 0; box-shadow: none; scrollbar-width: none }
.stages :global([role="tab"]) { position: relative; flex: none; gap: 4px; padding-inline: 10px; font-size: 13.5px }
.whole-tab::after { content: ""; position: absolute; inset: 0 }

.solved { display: flex; color: var(--lettuce) }

.brief { display: flex; gap: 6px 14px; align-items: center; min-height: 40px }
.brief p { flex: 1; margin: 0; line-height: 1.35 }
.name { display: block; color: var(--title-color); overflow-wrap: anywhere }
.brief button { flex: none }

.score {
  display: flex;
  flex: none;
  gap: 5px;
  align-items: center;
  color: var(--lettuce);
  font-weight: 600;
  font-variant-numeric: tabular-nums;
}

.verdict {
  position: absolute;
  inset: 0;
  display: grid;
  place-items: end center;
  padding: 3%;
  pointer-events: none;
}

.above { align-items: start }

.card {
  display: flex;
  flex-wrap: wrap;
  gap: 8px 28px;
  align-items: center;
  justify-content: center;
  padding: 12px 22px;
  border-radius: 18px;
  background: var(--card);
  box-shadow: 0 16px 40px rgb(0 0 0 / 0.4);
  text-align: center;
  pointer-events: auto;
}

.card h2 { margin: 0; color: var(--title-color); font: 700 24px var(--font-heading) }
.card p { margin: 0 }
.card .row { justify-content: center }

@media (prefers-reduced-motion: no-preference) {
  .card { animation: pop 350ms cubic-bezier(0.3, 1.5, 0.6, 1) }
}

@keyframes pop { from { opacity: 0; scale: 0.7 } }

/* Here the tabs only just fit beside the title, once they're all ticked. */
@media (1240px < width <= 1400px) {
  .stages { max-width: 860px }
  .stages :global([role="tab"]) { flex-grow: 1; justify-content: center; padding-inline: 6px }
}

@media (max-width: 700px) {
  .brief { flex-wrap: wrap; justify-content: space-between }
  .brief p { flex-basis: calc(100% - 50px) }
}
