.help { width: min(46rem, 100vw - 1rem); max-width: none }
header { display: flex; align-items: center; justify-content: space-between; gap: 1rem }
h2 { margin: 0 }
h3 { margin: 0 0 0.4rem; font-size: 1rem }
p, ul { margin: 0 0 0.8rem }

.parts { display: flex; flex-wrap: wrap; gap: 0.5rem 2.5rem }
.parts section { flex: 1 1 15rem }
.parts section:first-child { flex-grow: 5 }
