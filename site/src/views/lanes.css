.lane { display: grid; grid-template-columns: var(--label-width) minmax(0, 1fr); break-inside: avoid }
.label { display: flex; align-items: center; min-width: 0; padding-right: 0.75rem; line-height: 1.2; overflow-wrap: anywhere }
.track { position: relative; min-height: 2.75rem; background-image: linear-gradient(to right, var(--rule) 1px, transparent 1px); box-shadow: 1px 0 var(--rule) }
.elapsed { position: absolute; inset: 0 auto 0 0; background: #15171a14; pointer-events: none }
.elapsed.is-now { border-right: 2px solid var(--ink) }

.ruler { position: sticky; top: 0; z-index: 2; background: white }
.hours { position: relative; display: flex; padding-top: 1.4rem; font-size: 0.85rem; font-weight: 700 }
.hours > span { flex: 1 1 0; container-type: inline-size; padding-left: 0.25rem; border-left: 1px solid var(--rule) }
.hours b { position: absolute; top: 0; translate: -50%; padding: 0 0.4rem; border-radius: 4px; background: var(--ink); color: var(--hi-vis) }

@container (max-width: 3.2rem) {
  .minutes { display: none }
}

@media (max-width: 700px) {
  .lane { grid-template-columns: minmax(0, 1fr) }
  .label { padding: 0.4rem 0 0.1rem }
}
