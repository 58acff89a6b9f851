.controls { display: flex; flex-wrap: wrap; justify-content: center; gap: 0.5rem }
.controls button { min-height: 2.75rem }
.controls .primary { padding-inline: 1.75rem; font-size: 1rem; font-weight: 600 }
