.entries { padding-block: 0.25rem; outline: none; --picture-size: 4.25rem }
.entry { display: flex; flex-wrap: wrap; align-items: start; gap: 0.25rem 1.1rem; margin: 0; padding-block: 1rem }
.entry + .entry { border-top: 1px solid var(--line) }
time { width: 2.6rem; font: 600 1.9rem/1.1 var(--font-heading); text-align: center }
time small { display: block; color: var(--muted-foreground); font: 1rem var(--font-sans) }
.words { flex: 1 1 12rem }
.words p { margin: 0.2rem 0 0 }
h3 a { color: inherit; text-decoration-color: var(--line) }
.outcome { color: var(--muted-foreground) }
.went-well { color: var(--leaf) }
.note { font: italic 1.3rem/1.3 var(--font-heading); white-space: pre-line }
.actions { margin-inline-start: auto; --gap: 0 }

@media (width < 36rem) {
  .entry :global(.dish-picture) { display: none }
}
