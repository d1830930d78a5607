.telling { display: grid; gap: 0.6rem; padding-block: 0.75rem }
header { display: flex; flex-wrap: wrap; align-items: center; justify-content: space-between; gap: 0.5rem 1rem }
h2 { flex: 1 1 auto; font-size: 1.3rem }
.name { display: flex; align-items: center }
h3 { color: var(--crew); font-size: 1.1rem }
p { margin: 0 }
.entry { display: grid; grid-template-columns: 11rem minmax(0, 1fr) auto; align-items: center; gap: 0.25rem 1rem; padding-top: 0.6rem; border-top: 1px solid var(--rule); overflow-wrap: anywhere }
.gain { padding: 0.2rem 0.6rem; border-radius: 6px; background: var(--hi-vis); font-weight: 700; overflow-wrap: anywhere }

@media (max-width: 700px) {
  header, .afresh { display: grid; justify-content: stretch }
  .entry { grid-template-columns: minmax(0, 1fr) }
  .entry .row { display: grid; grid-template-columns: 1fr 1fr; margin-top: 0.25rem }
  .telling :global(button) { min-height: 2.75rem }
}

@media print {
  .telling { display: none }
}
