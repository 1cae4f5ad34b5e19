/* It's one short row, so that a phone still has room for the chart. */
.notice { display: flex; flex-wrap: nowrap; align-items: center; gap: 6px; min-height: 38px; padding: 3px 4px 3px 12px }
p { flex: 1; margin: 0; font-weight: 600; line-height: 1.15 }
button { flex: none }

/* It's the same height whichever sentence it holds. */
.damaged p { min-height: 2lh; align-content: center }

@media (width < 520px) {
  .notice { gap: 4px; padding-left: 8px }
  p { font-size: 13px }
  button { padding-inline: 7px }
}
