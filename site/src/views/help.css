.help { width: min(46rem, 100vw - 2rem); max-width: none }
h2 { outline: none }
.topics { display: grid; grid-template-columns: repeat(auto-fit, minmax(min(16rem, 100%), 1fr)); gap: 0 2rem; margin: 0 }
h3 { margin: 1rem 0 0.25rem; color: var(--sun) }
p { margin: 0 0 0.5rem }
footer { display: flex; justify-content: end }
