nav { display: grid; grid-template-columns: repeat(auto-fill, minmax(min(100%, 20rem), 1fr)); gap: 1rem }
a { overflow: hidden; overflow-wrap: anywhere; border: 2px solid var(--ink); border-radius: 14px; background: white; color: var(--ink); text-decoration: none }
a:hover { box-shadow: 0 0 0 4px var(--hi-vis) }
h2 { padding: 0.8rem 1rem; background: var(--crew); color: white; font-size: 1.7rem }
a p { display: grid; margin: 0.9rem 1rem; padding-left: 0.75rem; border-left: 0.6rem solid var(--rule) }
a p.on { border-color: #0a4d22 }
a p.next { border-color: var(--hi-vis) }
a b { font-size: 1.25rem }

@media print {
  footer { display: none }
}
