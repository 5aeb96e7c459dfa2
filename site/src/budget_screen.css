.columns { --column-width: 20rem; align-items: start }
.list small { white-space: normal }

.budget-lines { display: grid; gap: 1.25rem; margin: 0; list-style: none }
.budget-lines li { display: grid; grid-template-columns: 1fr auto; gap: 0.35rem 1rem }
.budget-lines .bar { grid-column: 1 / -1; height: 0.5rem }
