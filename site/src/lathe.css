.controls { display: flex; flex-wrap: wrap; justify-content: center; gap: 0.5rem }
.controls button { min-height: 2.75rem }
.controls .main { padding-inline: 1.75rem; font-size: 1rem; font-weight: 600 }

section { outline: none }
.remarks { min-height: 4rem; margin-top: 0.9rem }
