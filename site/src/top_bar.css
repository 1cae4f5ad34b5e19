header { display: flex; flex-wrap: wrap; align-items: center; justify-content: space-between; gap: 2px 16px; padding: 10px 0 }
h1 { display: flex; align-items: center; gap: 10px; margin: 0; font-size: 23px; white-space: nowrap }
.buttons { display: flex; gap: 2px }
.example { display: grid; padding: 3px 0 }
.example small { color: var(--soft-ink) }
h1 :global(svg) { color: var(--gold); fill: var(--gold) }

@media (width < 520px) {
  .buttons { flex: 1 0 100%; justify-content: space-between; gap: 0 }
  .buttons :global(button) { min-width: 0; padding-inline: min(9px, 2.4vw) }
}
