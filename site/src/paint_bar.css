.paint-bar { position: absolute; inset: 0; display: flex; overflow: hidden; border-radius: inherit }
i { background: var(--paint) }
