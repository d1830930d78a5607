/* This is read at arm's length in the sun, so it's large, and color never carries a meaning alone. */
p, ul, li { margin: 0; padding: 0; list-style: none }

header { display: flex; flex-wrap: wrap; align-items: baseline; justify-content: space-between; gap: 0 1rem; padding-bottom: 0.4rem; border-bottom: 0.5rem solid var(--crew) }
h1 { font-size: clamp(2.2rem, 7vw, 3.5rem); overflow-wrap: anywhere }
header p { font-size: clamp(1.2rem, 4vw, 2rem); font-weight: 700 }

.jobs { display: grid; grid-template-columns: repeat(auto-fit, minmax(min(100%, 28rem), 1fr)); gap: 1rem }
article { overflow: hidden; overflow-wrap: anywhere; border: 3px solid black; border-radius: 16px; background: white; color: black; font-size: 1.2rem; break-inside: avoid }
.band { padding: 0.8rem 1.1rem; border-bottom: 3px solid black; background: #e9e7df }
.on .band { background: #0a4d22; color: white }
.next .band { background: var(--hi-vis) }
h2 { color: inherit; font-size: 1.3rem }
.headline { display: flex; align-items: center; gap: 0.5rem; font-size: clamp(1.5rem, 5vw, 2.4rem); font-weight: 800; line-height: 1.2 }
.headline :global(svg) { flex: none; width: 1em; height: 1em; stroke-width: 2.5 }

.details { display: grid; gap: 1rem; padding: 1.1rem }
.why { display: grid; gap: 0.25rem }
.why span { font-size: 1.1rem }
h3 { font-size: 1.2rem }
.why + h3, .later { padding-top: 1rem; border-top: 2px solid black }
.afterward { font-weight: 700 }
.later { display: grid; gap: 0.5rem; font-size: 1.1rem }
.later b { display: block }

.plugs { display: grid; gap: 0.6rem }
.plugs li { display: flex; align-items: center; gap: 1rem; font-size: clamp(1.5rem, 4vw, 2rem); font-weight: 800; line-height: 1.1 }
.number { display: grid; flex: none; min-width: 6rem; padding: 0.4rem 0.5rem; border: 3px solid black; border-radius: 14px; font-size: 3.5rem; line-height: 1; text-align: center }
.number small { color: inherit; font-size: 1rem }
.on .number { background: black; color: white }
.next .number { border-style: dashed }

.alert { padding: 0.6rem 1rem; border: 3px solid black; background: var(--hi-vis); color: black }
.fairness { display: grid; gap: 0.2rem; color: black; font-size: 1.2rem }
.news { display: grid; gap: 0.4rem; border: 3px solid black; border-left-width: 0.75rem; color: black; font-size: 1.2rem; overflow-wrap: anywhere }
