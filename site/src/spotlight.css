.figure {
  display: flex;
  align-items: center;
  gap: 6px;
  width: 100%;
  height: 24px;
  min-height: 0;
  padding: 0 7px;
  border-radius: 5px;
  font: inherit;
  white-space: nowrap;
}

.count { margin-left: auto; font-variant-numeric: tabular-nums }
.figure.zero { color: #7b898e }
.figure:hover { background: var(--paint, #4b585e); color: white }
.figure[aria-pressed="true"] { background: var(--gold); color: #1b1f23 }

.caption { display: flex; align-items: center; gap: 8px; height: 40px; padding: 0 2px; outline: none }
p { flex: 1; min-width: 0; margin: 0; line-height: 1.25 }
strong { display: block; overflow: hidden; color: var(--gold); text-overflow: ellipsis; white-space: nowrap }
.hint, small { color: var(--soft-ink); font-size: 12.5px }
.hint b { color: var(--ink) }
.rest { flex: none }
.repaint { display: flex; align-items: center; gap: 4px }
.repaint button { padding: 0 8px }
.repaint button:not(.ghost) { border: 0; background: var(--paint, #4b585e); color: white }
.repaint button:hover { filter: brightness(1.2) }
.thumbnail { display: none; grid-template-columns: repeat(13, 6px); grid-auto-rows: 6px; gap: 1px }
.thumbnail i { background: var(--edge) }
.thumbnail .on { background: var(--gold) }

/* This must agree with the query for one column in app.css, which leaves room at the foot for the bar. */
@media (width < 900px) or ((any-pointer: coarse) and (height < 520px)) {
  .caption.pinned {
    position: fixed;
    inset: auto 0 0;
    z-index: 5;
    display: grid;
    grid-template-columns: auto minmax(0, 1fr);
    gap: 2px 12px;
    height: auto;
    padding: 10px;
    border-top: 1px solid var(--gold);
    background: var(--panel);
  }

  .pinned .thumbnail { display: grid; grid-row: span 2 }
  .repaint small { display: none }
  .repaint .ghost { margin-left: auto }
}

/* The small chart gives way to the buttons beside it. */
@media (width < 360px) {
  .thumbnail { grid-template-columns: repeat(13, 3px); grid-auto-rows: 3px }
}

@media (forced-colors: active) {
  .thumbnail, .repaint button:not(.ghost) { forced-color-adjust: none }
  .thumbnail { background: var(--panel) }
}
