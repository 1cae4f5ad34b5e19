.felt {
  display: grid;
  gap: 12px;
  padding: 12px 14px 14px;
  border: 4px solid #33261b;
  border-radius: 18px;
  background: radial-gradient(ellipse at 40% 10%, #1c6448, #0d3828);
  box-shadow: inset 0 0 18px #0008;
  container-type: inline-size;
}

.zones { display: flex; align-items: end; gap: 10px 12px }
.zone-opponent { margin-left: auto }
h2 { margin: 0 0 5px; color: #bfe0cf; font: 600 11px var(--font-sans); letter-spacing: 0.1em; text-transform: uppercase }
.slots { display: flex; gap: 5px; outline: none }
.slot { width: min(50px, 12.2cqw); height: auto; aspect-ratio: 5 / 7; padding: 0; border-radius: 6px; font-size: min(14px, 3.4cqw) }
.slot:hover { filter: brightness(0.9) }
.later { opacity: 0.35 }
.vacant { border: 1px dashed #fff5; background: #0002; color: #bfe0cf; font-size: 12px; text-align: center }
.vacant.next { border: 2px solid var(--gold); color: var(--gold) }
.dealer { display: grid; gap: 4px }

.deck { display: grid; grid-template-columns: repeat(13, minmax(0, 1fr)); gap: 3px }
.deck button { min-width: 0; height: 26px; min-height: 0; padding: 0; font-size: min(14px, 3.6cqw); opacity: 0.88 }
.deck button:hover { opacity: 1 }
.deck button[aria-pressed="true"] { opacity: 0.22 }

@container (width < 510px) {
  .zones { flex-wrap: wrap }
  .dealer { order: 1; width: 100%; grid-template-columns: 1fr 1fr }
  .deck { gap: 2px }
  .deck button { height: 30px }
}
