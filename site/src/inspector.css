.inspector { padding: 6px 8px 8px; container-type: inline-size }
header { display: flex; align-items: baseline; gap: 8px; margin: 0 2px 5px; color: var(--soft-ink); font-size: 13px }
h2 { margin: 0; color: var(--ink); font: 700 15px var(--font-sans) }
small { margin-left: auto; font-size: 12px }

/* There's always room for twelve, so that the page doesn't jump from one cell to the next. */
.combos {
  display: grid;
  grid-template-columns: repeat(var(--columns), minmax(0, 1fr));
  grid-auto-rows: minmax(0, 1fr);
  gap: 4px;
  height: 116px;
}

.offsuit { --columns: 4; font-size: clamp(10px, 2.1cqw, 12px) }
.pair { --columns: 3; font-size: 13px }
.suited { --columns: 2; font-size: 14px }

.combo {
  display: flex;
  align-items: center;
  justify-content: start;
  gap: 0.5em;
  min-height: 0;
  padding: 0 2px 0 0.45em;
  font-size: inherit;
  border-radius: 6px;
  background: var(--paint, var(--raised));
  color: white;
  text-align: left;
  white-space: normal;
}

.combo:enabled:hover { filter: brightness(1.2) }
.combo:disabled { background: none; opacity: 0.4 }
.combo.out { background: var(--out); color: var(--soft-ink); opacity: 1 }
.combo.out .two-cards { opacity: 0.6 }
.combo.lit { outline: 2px solid var(--gold); outline-offset: -1px }
.two-cards { display: grid; flex: none; grid-template: 2.1em / 1.75em 1.75em; gap: 1px; font-size: 1.13em }
.holds { display: grid; font-weight: 400; line-height: 1.1 }

@container (width < 470px) {
  .combos { height: 156px }
  .offsuit { --columns: 3 }
  .pair { --columns: 2 }
  small { display: none }
}

@media (forced-colors: active) {
  .combos { forced-color-adjust: none; background: var(--panel); box-shadow: 0 0 0 3px var(--panel) }
  .combo { border: 0 }
  .combo:disabled:not(.out) { opacity: 0.7 }
  .combo:focus-visible { outline: 2px solid white; outline-offset: 0 }
}
