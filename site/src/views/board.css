.board { display: grid; grid-template-columns: 19rem minmax(0, 1fr); gap: 0.6rem; padding: 0.65rem; border: 2px solid var(--ink); border-radius: 14px; background: var(--hi-vis) }

.meters { display: grid; grid-template-columns: auto 1fr auto; align-content: space-evenly; align-items: center; gap: 0.4rem 0.5rem; padding: 0.6rem 0.75rem; border-radius: 9px; background: var(--ink); color: white; font-size: 0.8rem }
.meter { height: 1.1rem; background: #454b54; mask: repeating-linear-gradient(to right, black 0 5px, transparent 5px 7px) }
.meter div { height: 100%; background: var(--hi-vis); transition: width 0.3s }
.reading { text-align: right }

ul { display: grid; grid-template-columns: repeat(auto-fit, minmax(6.2rem, 1fr)); gap: 0.4rem; margin: 0; padding: 0; list-style: none }
.socket { display: flex; flex-direction: column; align-items: center; margin: 0; padding: 0.3rem 0.4rem 0.4rem; border: 2px solid var(--ink); border-radius: 9px; background: white }
.marking { display: flex; align-self: stretch; align-items: baseline; justify-content: space-between; font-size: 0.75rem; line-height: 1.2 }
.marking b { font-size: 1.2rem }
.user { display: grid; flex: 1; align-content: start; min-height: 2.9rem; font-size: 0.78rem; line-height: 1.2; text-align: center; overflow-wrap: anywhere }
.socket button { align-self: stretch; padding-inline: 0; border-color: var(--rule); font-size: 0.75rem }
.in-use .user b { color: var(--crew) }
.dead { background: #fbe3e1 }
.dead .user b { color: var(--alarm) }

svg { width: 3.4rem }
.rim { fill: #e9e7df; stroke: var(--ink); stroke-width: 3 }
.hole, .plug rect { fill: var(--ink) }
.plug circle { fill: var(--crew) }
.plug path { fill: white }
.tape { stroke: var(--alarm); stroke-width: 9 }

@media (prefers-reduced-motion: no-preference) {
  .plug { animation: plug-in 0.25s ease-out }
}

@keyframes plug-in {
  from { opacity: 0; scale: 1.4 }
}

@media (max-width: 900px) {
  .board { grid-template-columns: minmax(0, 1fr) }
  ul { grid-template-columns: repeat(auto-fit, minmax(4.7rem, 1fr)); gap: 0.25rem }
  .socket { padding-inline: 0.2rem }
  .marking, .user, .socket button { font-size: 0.7rem }
  svg { width: 2.8rem }
}

@media print {
  .board { display: none }
}
