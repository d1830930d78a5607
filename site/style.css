@import "stet/look";

@palette { color: #1f4fb8; gray: neutral; buttons: ink }

/* The page is read outdoors, so it's always dark ink on a bright ground, with no pale text. */
:root {
  --ink: #15171a;
  --soft-ink: #44484f;
  --ground: #f5f3ec;
  --rule: #d5d2c7;
  --hi-vis: #ffd21f;
  --alarm: #b3170f;
  --radius: 8px;
  --font-size: 16px;
  --font-sans: system-ui, "Liberation Sans", Arial, sans-serif;
  --font-heading: var(--font-sans);
}

body, .light { background: var(--ground); color: var(--ink); font-variant-numeric: tabular-nums }
.light { min-height: 100dvh }
h1, h2, h3 { font-weight: 800; margin: 0 }
h1 { font-size: 2rem; line-height: 1.15 }
small, .muted { color: var(--soft-ink) }
button, .button { font-weight: 600 }
:where(button, .button):where(:not(.primary, .danger, .plain, .link, .ghost, .icon, [role], .toast *)) { border: 1.5px solid var(--ink); background: white; color: var(--ink) }
:where(button, .button):where(:not(.primary, .danger, .plain, .link, .ghost, .icon, [role], :disabled):hover) { background: #fff3bf; color: var(--ink) }
#notices button { padding: 0.35rem 0.75rem; text-decoration: none }
.toast { overflow-wrap: anywhere }
.toast button { flex: none }
/* A notice would lie over a dialog's buttons, so it waits. A form shows its own problems. */
dialog > :is(.toasts, #notices) { display: none !important }
dialog.confirm { border: 2px solid var(--ink); border-top: 0.6rem solid var(--hi-vis) }
dialog.confirm p { margin-top: 0.5rem; color: var(--ink) }
* { print-color-adjust: exact }

/* White text can be read on each crew's color. */
.crew-0 { --crew: #0b5cad }
.crew-1 { --crew: #b23a09 }
.crew-2 { --crew: #1c6b2f }
.crew-3 { --crew: #7432a8 }
.crew-4 { --crew: #47525f }
.crew-5 { --crew: #ab1a5e }
.crew-6 { --crew: #066a70 }
.crew-7 { --crew: #74540a }

.sheet { background: white; border: 2px solid var(--ink); border-radius: 14px; padding: 1rem 1.25rem }
.screen { display: grid; grid-template-columns: minmax(0, 1fr); gap: 1rem; max-width: 84rem; margin: 0 auto; padding: 1rem 1.5rem 4rem }
.gauge { width: 6rem; height: 0.65rem; border: 1.5px solid var(--crew); border-radius: 1rem; overflow: hidden }
.gauge span { display: block; height: 100%; background: var(--crew); transition: width 0.3s }

/* A table's columns are as wide as they need to be, and what's in them wraps and is never cut short. */
.data-table table { table-layout: auto; min-width: 0 }
.data-table :is(th, td, th *) { overflow: visible; white-space: normal }
.data-table th button { height: auto; text-align: inherit }
.data-table td:first-child { overflow-wrap: anywhere }

.side-by-side { display: grid; grid-template-columns: repeat(auto-fit, minmax(8rem, 1fr)); gap: 0.75rem; align-items: start }
.entry-rows { display: grid; gap: 0.6rem; min-width: 0; padding: 0.5rem 0.75rem 0.75rem; border: 1px solid var(--rule); border-radius: 10px }
.entry-rows legend { float: none; margin: 0; padding: 0 0.3rem; font-weight: 700 }
.entry-rows > button { justify-self: start }
.entry-row { display: flex; flex-wrap: wrap; align-items: end; gap: 0.4rem 0.6rem }
.entry-row > label { flex: 1 1 5.5rem; min-width: 0; gap: 0; font-size: 0.85rem }
.entry-row > .wide { flex: 3 1 11rem }
.entry-row > .tick { flex: none; gap: 0.4rem; padding-bottom: 0.5rem }
.outcome { display: grid; gap: 0.2rem; padding: 0.6rem 0.8rem; border-left: 5px solid #1c6b2f; border-radius: 6px; background: #e6f3e8 }

@media (max-width: 700px) {
  .sheet { padding: 0.75rem }
  .entry-row { padding-bottom: 0.6rem; border-bottom: 1px solid var(--rule) }
  .entry-row > label { flex-basis: 5.1rem }
  .entry-row > .wide { flex-basis: 100% }
  .entry-row > .half { flex-basis: 45% }
  .screen { padding: 0.75rem 0.75rem 4rem }
}

@media print {
  :root { --ground: white }
  .screen { padding: 0 }
}
