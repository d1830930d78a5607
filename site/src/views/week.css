.name { color: var(--crew); font-size: 1.1rem }
.day { display: flex; flex-wrap: wrap; align-items: center; gap: 0 0.5rem; padding: 0.3rem 0 }
.day small { flex-basis: 100% }
.overall { font-size: 1.1rem }

.method { display: grid; grid-template-columns: repeat(auto-fit, minmax(min(100%, 16rem), 1fr)); gap: 1rem 2rem; background: var(--hi-vis) }
.method h2 { font-size: 1.1rem }
.method p { margin: 0.25rem 0 0 }
