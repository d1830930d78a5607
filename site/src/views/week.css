.name { color: var(--crew); font-size: 1.1em }
.day { display: flex; flex-wrap: wrap; align-items: center; gap: 0 0.5rem; min-width: 3.6em; padding: 0.3rem 0 }
.day .gauge { flex: 0 1 6rem; width: auto }
.day small { flex-basis: 100%; font-size: 0.9em }
.day small span { display: inline-block }
.overall { font-size: 1.1em }

.method { display: grid; grid-template-columns: repeat(auto-fit, minmax(min(100%, 16rem), 1fr)); gap: 1rem 2rem; background: var(--hi-vis) }
.method h2 { font-size: 1.1rem }
.method p { margin: 0.25rem 0 0 }

/* A name breaks within a word only if that word is very long. */
@media print, (min-width: 701px) {
  .name { display: block; max-width: 11em; overflow-wrap: break-word }
  .shares :global(:is(th, td)) { padding-inline: 0.4rem }
}

@media (701px <= width <= 1000px) {
  .shares :global(td) { font-size: 0.85rem }
}

/* Seven days have to fit on upright A4. */
@media print {
  .shares { padding: 0.5rem }
  .shares :global(:is(th, td)) { padding-inline: 0.2rem; font-size: 0.75rem }
  .shares :global(th svg) { display: none }
}
