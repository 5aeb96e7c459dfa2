@import "stet/look";

/* The blue of a tallit's thread, on the warm grays of paper. */
@palette { color: #27498c; gray: warm }

:root {
  --gold: light-dark(#b9862d, #dcb161);
  --font-size: 16px;
  --font-heading: "Iowan Old Style", "Palatino Linotype", Palatino, Georgia, serif;
}

.sign-in { width: 100%; max-width: 24rem; margin-inline: auto }
.signed-out { visibility: hidden }
.sign-in-again { width: 26rem; border: 0; background: none; box-shadow: none }
.sign-in-again[open] { display: grid; gap: 1rem }
.sign-in-again > .row { order: -1 }
.sign-in-again::backdrop { background: var(--background) }

/* A track, and the part of it that's filled. */
.bar { display: flex; overflow: hidden; border-radius: 1rem; background: var(--muted) }
.bar > * { background: var(--primary); print-color-adjust: exact }

/* The one amount that a card is about. */
.figure { font: 600 clamp(2.25rem, 6vw, 3.25rem) / 1.1 var(--font-heading); color: var(--foreground) }

/* On a phone the three parts stack in the order that they're written. */
.overview { display: grid; grid-template-columns: minmax(0, 1fr); gap: 1.5rem; align-items: start }
.overview > .to-do { --gap: 1.5rem }
.overview .card { --gap: 1rem }
@media (min-width: 56rem) {
  .overview { grid-template: auto 1fr / repeat(2, minmax(0, 1fr)) }
  .overview > .to-do { grid-area: 1 / 2 / 3 }
}

h2 { font-family: var(--font-heading); font-size: 1.35rem }
td { vertical-align: middle }
td .badge { margin-inline-start: 0.25rem }  /* or it's pulled over the name before it */
dialog [role=combobox] { width: 100% }
.account { max-width: 9rem; overflow: hidden; text-overflow: ellipsis; white-space: nowrap }

/* The first letter goes to a household too, so nothing is printed above it. */
@media print {
  .screen-only, .shell:has(.letters) > header { display: none }
}
