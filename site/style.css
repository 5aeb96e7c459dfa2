@import "stet/look";

/* The blue of a tallit's thread, on the warm grays of paper. */
@palette { color: #27498c; gray: warm }

:root {
  --font-size: 16px;
  --font-heading: "Iowan Old Style", "Palatino Linotype", Palatino, Georgia, serif;
}

.sign-in { width: 100%; max-width: 24rem; margin-inline: auto }
.signed-out { visibility: hidden }
.sign-in-again { width: 26rem; border: 0; background: none; box-shadow: none }
.sign-in-again[open] { display: grid; gap: 1rem }
.sign-in-again > .row { order: -1 }
.sign-in-again::backdrop { background: var(--background) }

/* A track, and the part of it that's filled. */
.bar { display: flex; overflow: hidden; border-radius: 1rem; background: var(--muted) }
.bar > * { background: var(--primary); print-color-adjust: exact }
