.top-bar { display: flex; flex-wrap: wrap; align-items: center; gap: 0.5rem 2rem; padding: 0.5rem 1.5rem; background: var(--ink); color: white }
.name { display: flex; align-items: center; gap: 0.4rem; color: var(--hi-vis); font-size: 1.15rem; font-weight: 800 }

@media print {
  .top-bar { display: none }
}
