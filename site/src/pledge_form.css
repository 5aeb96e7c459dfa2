[role=group] button { flex: 1 }
[role=group] button[aria-pressed=true] { color: var(--primary-text); box-shadow: inset 0 0 0 2px var(--primary) }
