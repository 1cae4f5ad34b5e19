/* There's no gap or padding, so that the pointer's position gives its cell exactly. */
.chart {
  display: grid;
  grid-template: repeat(13, minmax(0, 1fr)) / repeat(13, minmax(0, 1fr));
  aspect-ratio: 1;
  container-type: inline-size;
  user-select: none;
  -webkit-user-select: none;
}

.chart.painting { touch-action: none }
.chart.painting, .chart.painting .cell { cursor: crosshair }

.cell {
  position: relative;
  display: flex;
  flex-direction: column;
  align-items: center;
  justify-content: center;
  gap: 0;
  min-width: 0;
  min-height: 0;
  margin: 1px;
  padding: 0;
  border-radius: 0.9cqw;
  background: var(--panel);
  color: var(--soft-ink);
  line-height: 1.15;
  transition: opacity 120ms;
}

.cell.pair { background: var(--raised) }
.cell.painted, .cell.undecided { color: white }

/* The paint bar covers the part that arrives. */
.cell.some-out { background: var(--out) }
.cell.out { color: var(--out-ink) }
.cell.blocked b { text-decoration: line-through }
.cell[aria-current="true"] { outline: 1px solid white }
.cell.lit { background: #3b4448; color: white }
.cell.lit.out { background: var(--out) }
.cell.lit::after { content: ""; position: absolute; inset: 0; border: 2px solid var(--gold); border-radius: inherit }
.cell.dim { opacity: 0.32 }
.cell:hover { filter: brightness(1.25) }
.cell:focus-visible { outline: 2px solid white; outline-offset: 0; z-index: 1 }

b, small { position: relative; color: inherit }
b { font-size: max(2.45cqw, 10px); font-weight: 600 }
small { font-size: max(1.85cqw, 8px); opacity: 0.85; font-variant-numeric: tabular-nums }

/* Only the paint of a dim cell fades, so that its text can still be read. */
@media (forced-colors: active) {
  .chart { forced-color-adjust: none; background: var(--room); box-shadow: 0 0 0 3px var(--room) }
  .cell { border: 0 }
  .cell.dim { opacity: 1; color: var(--soft-ink) }
  .cell.dim :global(.paint-bar) { opacity: 0.32 }
  small { opacity: 1 }
}
