.budget-lines { display: grid; gap: 1.25rem; max-width: 46rem; margin: 0; list-style: none }
.budget-lines li { display: grid; grid-template-columns: 1fr auto; gap: 0.35rem 1rem }
.budget-lines .bar { grid-column: 1 / -1; height: 0.5rem }

.budget-form { max-width: 46rem }
.budget-line { display: grid; grid-template-columns: 1fr minmax(7.5rem, 25%) auto; gap: 0.5rem; align-items: start }
.budget-line input { width: 100% }
