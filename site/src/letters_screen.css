.letter { max-width: 44rem; overflow-wrap: anywhere }
.letter .stack { --gap: 0.75rem }
.letter + .letter { break-before: page }

.slip { margin-top: 2rem; padding-top: 1.5rem; border-top: 1px dashed; break-inside: avoid }
.blank { display: inline-block; width: 12rem; height: 2rem; border-bottom: 1px solid }
.box { display: inline-block; width: 1em; height: 1em; margin-inline-end: 0.6em; border: 1px solid; vertical-align: -0.125em }

@media screen {
  .letter { margin-bottom: 1.5rem; padding: clamp(1rem, 5vw, 2.5rem); border: 1px solid var(--border); border-radius: var(--radius); background: var(--card) }
}
