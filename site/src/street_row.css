/* It's one short row, so that a phone still has room for the chart. */
.streets { display: grid; grid-template-columns: repeat(4, minmax(0, 1fr)); gap: 4px; margin: 0; border: 0; box-shadow: none; overflow: visible }

.streets :global([role="tab"]) {
  display: grid;
  place-content: center;
  gap: 0;
  height: 36px;
  min-height: 0;
  margin: 0;
  padding: 0;
  border: 1px solid var(--edge);
  border-radius: 9px;
  background: var(--panel);
  box-shadow: none;
  color: var(--soft-ink);
  line-height: 1.1;
}

.streets :global([role="tab"]:hover) { background: var(--raised) }
.streets :global([aria-selected="true"]) { border-color: var(--gold); color: var(--gold) }
.name { display: flex; justify-content: center; gap: 0.35em }
.size { color: var(--ink); font-weight: 400; font-variant-numeric: tabular-nums }
small { color: var(--soft-ink); font-size: 11px; font-weight: 400 }

.follow { display: flex; align-items: center; gap: 4px 8px }
.segmented button:enabled { color: var(--ink) }
.segmented button[aria-pressed="true"] { background: var(--gold); color: #1b1f23 }
p { flex: 1; margin: 0; color: var(--soft-ink); font-size: 12.5px; line-height: 1.15 }

/* These are a phone, and the column beside the chart in a narrow window. */
@media (width < 520px), (900px <= width < 1100px) {
  .name { font-size: 12px }
  .follow { flex-wrap: wrap; justify-content: space-between }
  p { flex: 1 0 100%; order: 1 }
}
