section { --label-width: min(19rem, 27vw) }
header { display: flex; flex-wrap: wrap; align-items: center; gap: 0.5rem 1.5rem }
h2 { font-size: 1.25rem }
header p { flex: 1 1 16rem; margin: 0; color: var(--soft-ink); font-size: 0.9rem }
section :global([role=tabpanel]) { margin: 0; padding: 0.25rem 0 0 }
