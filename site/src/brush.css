.tools { display: grid; grid-template-columns: repeat(3, 1fr) auto auto; gap: 6px; container-type: inline-size }

button {
  display: flex;
  align-items: center;
  justify-content: center;
  gap: 6px;
  height: 38px;
  padding: 0 10px;
  border: 1px solid var(--edge);
  border-radius: 9px;
  background: var(--panel);
  font-weight: 600;
}

button:hover { background: var(--raised) }
button[aria-pressed="true"] { background: var(--paint, #4b585e); border-color: #fff8; color: white }
button[aria-pressed="true"] .swatch { background: white }
small { color: inherit; font-weight: 400; font-variant-numeric: tabular-nums }

@container (width < 500px) {
  :is(.paint-erase, .paint-inspect) .label { display: none }
  button { gap: 4px; padding: 0 8px }
}

/* A touch screen's text is larger. */
@media (any-pointer: coarse) {
  @container (500px <= width < 540px) {
    button { gap: 4px; padding: 0 7px }
  }
}

/* There's no room for a long count beside each name, so it goes underneath. */
@container (width < 392px) {
  button:has(small) { flex-wrap: wrap; align-content: center; row-gap: 0; padding: 0 2px; line-height: 1.1 }
  small { flex-basis: 100%; text-align: center }
}
