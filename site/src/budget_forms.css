.budget-form { max-width: 46rem }
.budget-line { display: grid; grid-template-columns: 1fr minmax(7.5rem, 25%) auto; gap: 0.5rem; align-items: start }
.budget-line input { width: 100% }
