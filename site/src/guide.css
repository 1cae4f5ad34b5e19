.guide { width: 800px; max-width: calc(100vw - 24px) }
header { display: flex; align-items: center; justify-content: space-between }
.parts { display: flex; flex-wrap: wrap; gap: 0 32px; margin: 0 }
.parts > :first-child { flex: 3 1 300px }
.parts > :last-child { flex: 1 1 200px }
h3 { margin: 14px 0 4px; color: var(--gold); font: 700 14px var(--font-sans) }
p, ul { margin: 4px 0; padding: 0; list-style: none }
