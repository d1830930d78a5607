.top-bar { display: flex; flex-wrap: wrap; align-items: center; gap: 0.5rem 2rem; padding: 0.5rem 1.5rem; background: var(--ink); color: white }
.name { display: flex; align-items: center; gap: 0.4rem; color: var(--hi-vis); font-size: 1.15rem; font-weight: 800 }
nav { display: flex; flex: 1; gap: 0.25rem }
nav a { padding: 0.4rem 1rem; border-radius: 8px; color: white; font-weight: 700; text-align: center; text-decoration: none }
nav a:hover { background: #363b43 }
nav a[aria-current] { background: var(--hi-vis); color: var(--ink) }

@media (max-width: 700px) {
  .top-bar { gap: 0.3rem; padding: 0.5rem }
  nav { gap: 0 }
  nav a { padding: 0.5rem; font-size: 0.9rem }
}

@media print {
  .top-bar { display: none }
}
