.suggestion {
  padding: 0.875rem 1rem;
  border-inline-start: 4px solid var(--gold);
  border-radius: var(--radius);
  background: color-mix(in oklab, var(--gold) 14%, var(--card));
}
.suggestion p { font: 1.35rem var(--font-heading) }
.suggestion small { color: inherit }

.note { white-space: pre-line; overflow-wrap: anywhere }
