.welcome { display: grid; gap: 2rem 4rem; align-items: center }
.welcome > .stack { --gap: 1.5rem }
@media (min-width: 48rem) { .welcome { grid-template-columns: 1fr 22rem; min-height: 80dvh } }

h1 { font-size: clamp(2rem, 5vw, 3rem); line-height: 1.1; color: var(--primary-text) }
blockquote { margin: 0; padding-inline-start: 1.25rem; border-inline-start: 4px solid var(--gold) }
[lang=he] { width: fit-content; font: 1.5rem / 1.6 var(--font-heading) }

.steps { display: grid; gap: 0.75rem; margin: 0; padding-inline-start: 1.5rem }
.steps li { margin: 0 }
.steps li::marker { font: 600 1.1em var(--font-heading); color: var(--primary-text) }
