@import "stet/look";

@palette { color: #e9c46a; gray: cool }

:root {
  --font-size: 14px;
  --font-heading: "Iowan Old Style", "Palatino Linotype", Georgia, serif;
  --room: #0e1315;
  --panel: #171e21;
  --raised: #222b2f;
  --edge: #303b40;
  --ink: #eef1ee;
  --soft-ink: #9fadb1;
  --gold: #f2cd70;
  --raise: #cc4a2c;
  --call: #12806c;
  --fold: #4a5fb8;
  --out: repeating-linear-gradient(135deg, #0a0e0f 0 4px, #1d2528 4px 6px);
  --out-ink: #7b898e;
}

body { background: var(--room); color: var(--ink) }

/* Anything that stands for an action takes its color from here. */
.paint-raise { --paint: var(--raise) }
.paint-call { --paint: var(--call) }
.paint-fold { --paint: var(--fold) }
.paint-undecided { --paint: #4b585e }

.panel {
  background: var(--panel);
  border: 1px solid var(--edge);
  border-radius: 12px;
}

.swatch { display: inline-block; flex: none; width: 10px; height: 10px; border-radius: 3px; background: var(--paint) }

/* And anything that stands for a strength takes its color from here. */
.band-strong { --band: var(--gold) }
.band-medium { --band: #c9a2ee }
.band-drawing { --band: #7cc7e8 }
.band-weak { --band: #627076 }

.dot { display: inline-block; flex: none; width: 8px; height: 8px; border-radius: 50%; background: var(--band) }

/* A high-contrast theme takes every color away. Whatever says something by its color keeps it, here
   and in the other sheets, and has an edge so that it shows on any background. */
@media (forced-colors: active) {
  .swatch, .dot { forced-color-adjust: none; outline: 1px solid CanvasText }
}
