.crew { border-top: 1px solid var(--rule); padding-bottom: 0.4rem; break-inside: avoid }
.heading { display: grid; grid-template-columns: var(--label-width) 1fr; align-items: center; padding: 0.4rem 0 0.2rem }
.name { display: flex; align-items: center }
h3 { color: var(--crew); font-size: 1.1rem; overflow-wrap: anywhere }

.share { display: flex; flex-wrap: wrap; align-items: center; gap: 0 0.6rem; margin: 0; font-size: 0.9rem }
.credit { padding: 0 0.5rem; border-radius: 1rem; background: var(--hi-vis); font-weight: 700 }

.job { display: grid; justify-items: start; justify-content: start; gap: 0; width: 100%; line-height: 1.2; text-align: left; white-space: normal }
.job :global(svg) { display: inline; width: 0.8rem; height: 0.8rem; margin-left: 0.4rem; color: var(--soft-ink) }
.job:enabled:hover b { text-decoration: underline }
.job:disabled { opacity: 1 }
.job:disabled :global(svg) { display: none }
.job small { font-size: 0.8rem; font-weight: 400 }
.job strong { color: var(--alarm); font-size: 0.8rem }

.wait { position: absolute; inset-block: 0; background: radial-gradient(circle, var(--crew) 2px, transparent 2.5px) center / 12px 12px round no-repeat; cursor: help }
.wait:hover { background-color: #fff3bf }

.turn {
  position: absolute; top: 50%; translate: 0 -50%; height: 2.25rem; min-height: 0; min-width: 0;
  display: flex; align-items: center; justify-content: safe center; gap: 0.15rem;
  container-type: inline-size; overflow: hidden; padding: 0;
  border: 1px solid white; border-radius: 7px; background: var(--crew); color: white; white-space: nowrap;
}
.turn[aria-disabled=true] { opacity: 1; cursor: default }
.turn:not([aria-disabled=true]):hover { filter: brightness(1.15) }
.turn.pinned { border: 2px solid var(--ink); box-shadow: inset 0 0 0 2px var(--hi-vis) }
.outlet { flex: none; min-width: 1.4rem; padding: 0 0.2rem; border-radius: 1rem; background: white; color: var(--ink); font-size: 0.9rem; font-weight: 800; line-height: 1.4rem; text-align: center }
.time { margin-left: 0.3rem; font-size: 0.85rem; font-weight: 700 }

@container (max-width: 10.5rem) {
  .time { position: absolute; opacity: 0 }
}

@container (max-width: 3rem) {
  .outlet { min-width: 0; padding: 0 0.15rem; border-radius: 3px; font-size: 0.75rem }
}

@media (max-width: 700px) {
  .heading { grid-template-columns: 1fr }
}
