/* There's no gap between the columns, so that each row's sills join into one. */
.sills { display: grid; grid-template-columns: repeat(6, 1fr); gap: 2rem 0; padding: 0; list-style: none }
.sills li { margin: 0; text-align: center }
.sills li > :not(.sill) { margin: 0.2rem 0.6rem }
.sills li > h2:not(.sill) { margin-top: 0.9rem; font-size: 1.3rem }
.stage, .evidence { color: var(--muted-foreground) }
.stage.is-growing { color: var(--leaf); font-weight: 700 }
.evidence, .badge, details { font-size: 1rem }
details { border: 0; padding: 0 }
summary { width: fit-content; margin-inline: auto; padding: 0.4rem; color: var(--primary-text) }

@media (width < 64rem) {
  .sills { grid-template-columns: repeat(4, 1fr) }
}

@media (width < 44rem) {
  .sills { grid-template-columns: repeat(2, 1fr) }
}
