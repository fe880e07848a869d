.help { width: min(38rem, 100vw - 1.5rem); max-width: none; border: 1px solid var(--edge); background: var(--panel); color: var(--ink) }
h2 { font-family: var(--font-heading); font-size: 1.5rem; outline: none }
p, ol { margin-block: 0.7rem; color: #cdd5ec }
li + li { margin-top: 0.35rem }
strong { color: var(--flashlight) }

.example { display: grid; grid-template-columns: 5.4rem repeat(8, minmax(0, 2.4rem)); gap: 3px; align-items: center; justify-content: center }

footer { display: flex; justify-content: end; margin-top: 0.75rem }
