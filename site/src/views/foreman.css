header { display: flex; flex-wrap: wrap; align-items: center; justify-content: space-between; gap: 0.75rem 1.5rem }
.summary { margin: 0; color: var(--soft-ink) }
.when { display: flex; flex-wrap: wrap; align-items: center; gap: 0.25rem 1rem; margin-bottom: 0.25rem }
.welcome { margin: 0; padding-bottom: 0.75rem; border-bottom: 1px solid var(--rule); font-size: 0.9rem }
.welcome button { font-size: inherit; text-decoration: underline }
.no-jobs { padding: 3rem 1rem; border-style: dashed; text-align: center }
.no-jobs p { margin: 0.5rem auto 0; max-width: 32rem }

@media (max-width: 700px) {
  .actions { display: grid; grid-template-columns: 1fr 1fr; width: 100% }
  .actions button { min-height: 2.75rem }
  .summary { margin-top: 0.5rem }
}

@media print {
  .welcome, .actions { display: none }
}
