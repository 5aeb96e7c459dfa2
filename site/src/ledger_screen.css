.recorded { display: block; white-space: normal }

/* On a phone the line wraps, and each sum stays with its label. */
.sums {
  display: flex;
  flex-wrap: wrap;
  gap: 0.25rem 1.5rem;
  align-items: baseline;
  margin-top: 1rem;
  padding: 0.75rem 1rem;
  border-radius: var(--radius);
  background: var(--muted);
}
.sums > div { white-space: nowrap }
