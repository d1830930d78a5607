.heading { display: grid; grid-template-columns: var(--label-width) 1fr; align-items: center; margin-top: 0.5rem; padding: 0.6rem 0 0.3rem; border-top: 2px solid var(--ink); break-after: avoid }
h3 { font-size: 1.1rem }
p { display: flex; flex-wrap: wrap; gap: 0 1.25rem; margin: 0; font-size: 0.85rem }
p span { display: flex; align-items: center; gap: 0.4rem }
i { width: 1.25rem }
i.running, i.starting { height: 0.8rem }

.running { background: #66717f }
.starting { background: var(--hi-vis) }
.running-limit { border-top: 2px dashed var(--ink) }
.starting-limit { border-top: 2px dashed #b07d00 }

.name { display: grid }
.name small { font-size: 0.8rem }
.chart { position: relative; display: flex; height: 4.5rem }
.step { position: relative }
.step div { position: absolute; inset: auto 0 0 }
.chart > :not(.step) { position: absolute; inset-inline: 0; pointer-events: none }

@media (max-width: 700px) {
  .heading { grid-template-columns: 1fr }
}
