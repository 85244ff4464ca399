section { display: grid; gap: 10px; padding: 18px; text-align: center }
h2 { margin: 0; color: var(--sun); font-size: 1.6rem }
p { margin: 0 }
