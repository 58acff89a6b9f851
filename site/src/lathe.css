.controls { display: flex; flex-wrap: wrap; justify-content: center; gap: 0.5rem }
.controls button { min-height: 2.75rem }
.controls .main { padding-inline: 1.75rem; font-size: 1rem; font-weight: 600 }
.controls .risky { border: 1px solid var(--flat); background: #3a1712; color: var(--flat) }

section { outline: none }
.remarks { min-height: 4rem; margin-top: 0.9rem }
.remarks p { max-width: 31rem; margin: 0 auto; font: 1.15rem / 1.35 var(--font-heading); text-align: center; text-wrap: balance }
