.choices label { padding: 0.7rem 0.875rem; border: 1px solid var(--border); border-radius: var(--radius); cursor: pointer }
.choices label:has(:checked) { border-color: var(--primary); background: color-mix(in oklab, var(--primary) 8%, var(--card)) }
