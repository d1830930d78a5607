section { --label-width: 19rem }
header { display: flex; flex-wrap: wrap; align-items: center; gap: 0.5rem 1.5rem }
h2 { font-size: 1.25rem }
