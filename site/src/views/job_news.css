dl { display: grid; grid-template-columns: minmax(0, 1fr); gap: 0.6rem; margin: 0 }
div { display: grid; gap: 0.4rem }
dt, dd { margin: 0; color: inherit; font-size: inherit }
dt { font-weight: 700 }
dd { padding-left: 0.6rem; border-left: 3px solid var(--rule) }
.span { white-space: nowrap }
