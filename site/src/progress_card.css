/* The stripes along the top are a tallit's. */
.progress {
  --stripe: var(--primary);
  --gap: 1.25rem;
  padding-top: 3.25rem;
  background:
    linear-gradient(var(--stripe) 0 0) 0 0.75rem / 100% 2px no-repeat,
    linear-gradient(var(--stripe) 0 0) 0 1.125rem / 100% 8px no-repeat,
    linear-gradient(var(--stripe) 0 0) 0 1.875rem / 100% 2px no-repeat,
    var(--card);
}

.total { height: 1.5rem }
.covered .total > div { background: var(--success) }

.ends { display: flex; justify-content: space-between; margin: 0 }
.ends > :last-child { text-align: end }
.ends dt { color: var(--muted-foreground) }
.ends dd { margin: 0; font: 600 1.5rem var(--font-heading) }

.sealed { display: flex; gap: 0.5rem; align-items: center; padding: 0.75rem 1rem; border-radius: var(--radius); background: var(--muted) }

.turnout { --gap: 0.5rem; padding-top: 1.25rem; border-top: 1px solid var(--border) }
.turnout .bar { height: 0.5rem }
.turnout .bar > div { background: var(--gold) }
