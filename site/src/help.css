.guide { width: min(820px, 100vw - 24px); max-width: none }
header { display: flex; align-items: center; justify-content: space-between }
h2 { font-size: 24px; font-weight: 400 }
p, .columns { margin-top: 12px }
dl { display: grid; grid-template-columns: 1fr; gap: 6px; margin: 8px 0 0 }
dl > div { display: grid; grid-template-columns: 76px 1fr; gap: 0 }
dt { color: var(--mark, var(--primary)); font-weight: 700 }
dd { margin: 0 }
