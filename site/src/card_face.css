.face {
  display: flex;
  align-items: center;
  justify-content: center;
  width: 100%;
  height: 100%;
  border-radius: 4px;
  background: #f7f3e8;
  line-height: 1;
}

.suit-spades { color: #1b1f23 }
.suit-hearts { color: #c5221f }
.suit-diamonds { color: #1a5fc4 }
.suit-clubs { color: #16773a }

/* Some phones would otherwise draw the suits as emoji, in their own colors. */
i { font-family: Arial, sans-serif; font-style: normal; font-variant-emoji: text }

.large { position: relative; border-radius: 6px; box-shadow: 0 3px 8px #0007 }
.large b { position: absolute; top: 5px; left: 6px; font: 700 1.6em / 1 var(--font-heading); font-variant-numeric: lining-nums }
.large i { position: absolute; right: 5px; bottom: 0; font-size: 2.7em }

@media (prefers-reduced-motion: no-preference) {
  .large { animation: turn-over 220ms ease-out }
}

@keyframes turn-over {
  from { transform: rotateY(90deg) translateY(-6px) }
}

@media (forced-colors: active) {
  .face { forced-color-adjust: none }
}
