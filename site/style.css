@import "stet/look";

/* The blue of a tallit's thread, on the warm grays of paper. */
@palette { color: #27498c; gray: warm }

:root {
  --gold: light-dark(#b9862d, #dcb161);
  --font-size: 16px;
  --font-heading: "Iowan Old Style", "Palatino Linotype", Palatino, Georgia, serif;
}

.sign-in { width: 100%; max-width: 24rem; margin-inline: auto }
.signed-out { visibility: hidden }
.sign-in-again { width: 26rem; border: 0; background: none; box-shadow: none }
.sign-in-again[open] { display: grid; gap: 1rem }
.sign-in-again > .row { order: -1 }
.sign-in-again::backdrop { background: var(--background) }

/* A track, and the part of it that's filled. */
.bar { display: flex; overflow: hidden; border-radius: 1rem; background: var(--muted) }
.bar > * { background: var(--primary); print-color-adjust: exact }

/* The one amount that a card is about. */
.figure { font: 600 clamp(2.25rem, 6vw, 3.25rem) / 1.1 var(--font-heading); color: var(--foreground) }

.overview { display: grid; gap: 1.5rem; align-items: start }
.overview > * { --gap: 1.5rem; min-width: 0 }
.overview .card { --gap: 1rem }
@media (min-width: 56rem) { .overview { grid-template-columns: 1fr 1fr } }

.steps { display: grid; gap: 0.75rem; margin: 0; padding-inline-start: 1.5rem }
.steps ::marker { font: 600 1.1em var(--font-heading); color: var(--primary-text) }
