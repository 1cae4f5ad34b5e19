.panel { overflow: hidden; container-type: inline-size }
p { margin: 0; padding: 7px 12px; color: var(--soft-ink); font-size: 12px }

.totals { border: 0; border-radius: 0; background: none; --row-background: var(--panel) }
.totals :global(table) { width: 100%; table-layout: fixed }
.totals :global(:is(th, td)) { height: 28px; padding: 0 2px; background: none }
.totals :global(:is(th, td):first-child) { padding-left: 12px; white-space: normal; line-height: 1.15 }
.totals :global(thead th) { height: 32px; font-size: 12px }
.totals :global(thead th:first-child) { width: 200px; color: var(--ink); font-size: 14px; font-weight: 700 }
.totals :global(thead th:nth-child(n + 3)) { width: 54px; padding-right: 9px }
.hands :global(tbody tr:last-child) { font-weight: 700 }

.name { display: flex; align-items: center; gap: 7px }
.share { display: flex; align-items: center; gap: 4px }
.track { position: relative; flex: 1; height: 10px; border-radius: 3px; background: var(--raised) }
small { width: 38px; color: var(--soft-ink); text-align: right; font-variant-numeric: tabular-nums }

@container (width < 570px) {
  .totals :global(:is(th, td):nth-child(2)) { display: none }
  .totals :global(thead th:first-child) { width: auto }
  .totals :global(thead th:nth-child(n + 3)) { width: 47px }
  .totals :global(td) { height: 34px; font-size: 13px }
  .totals :global(.figure) { height: 30px; padding-left: 0 }
}

@media (forced-colors: active) {
  .track { forced-color-adjust: none; outline: 1px solid CanvasText }
}
