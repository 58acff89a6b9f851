.help { width: min(38rem, 100vw - 1.5rem); max-width: none }
h2 { font-size: 1.6rem; outline: none }
b { color: var(--brass) }
ol { padding-left: 1.25rem }
li + li { margin-top: 0.4rem }
