.verdicts { display: grid; grid-template-columns: repeat(3, minmax(0, 1fr)); gap: 8px }
.note { grid-column: 1 / -1; margin: 0; color: var(--soft-ink); text-align: center }
.note.panel { padding: 18px }

article { padding: 5px; font-size: 13px }
article :global(.figure) { height: 21px }
h2 { margin: 0; font: 700 14px var(--font-sans) }
.verdict { display: flex; align-items: center; gap: 5px; margin: 0; padding: 0 7px; font: 600 16px / 24px var(--font-heading) }
.exposed { background: #33221b }
.exposed .verdict { color: #ffb48a }
.bands { display: flex; height: 6px; margin: 3px 7px 5px; overflow: hidden; border-radius: 3px; background: var(--raised) }
.bands i { background: var(--band) }

@media (width < 520px) {
  .verdicts { gap: 4px }
  article { padding: 4px 0; font-size: 11px }
  article :global(.figure) { gap: 3px; height: 28px; padding: 0 5px }
  .verdict { gap: 2px; padding: 0 5px; font-size: 12px }
}

@media (forced-colors: active) {
  .bands { forced-color-adjust: none; outline: 1px solid CanvasText }
  .exposed { outline: 3px solid Highlight; outline-offset: -3px }
}
