.brand { font: 600 1.45rem var(--font-heading); white-space: nowrap }
.brand img { width: 2.2rem; height: 2.2rem }

.sample { margin-bottom: 1.75rem; padding: 0.6rem 1rem; border: 2px dashed var(--primary-text); border-radius: var(--radius) }
.sample p { flex: 1 1 16rem }

/* On a tablet the name and the six links only just share a line. */
@media (width < 64rem) {
  .brand { font-size: 1.2rem }
  nav a { padding-inline: 0.45rem; column-gap: 0.3rem; font-size: 0.95rem }
}

/* He may be far down any screen when a save fails, so the warning stays under the top bar. It takes
   only part of a short window, and whatever is scrolled to or given the focus stops clear of it. */
@media screen {
  :global(html:has(.unsaved)) { --warning-room: min(15rem, 40dvh); scroll-padding-top: calc(4.5rem + var(--warning-room)) }
  .unsaved { position: sticky; top: 4rem; z-index: 1; max-width: none; max-height: var(--warning-room); overflow-y: auto; box-shadow: 0 3px 8px #0004 }
}

/* The warning is long, and has to leave room for the screen under it. */
@media (width < 46rem), (height < 30rem) {
  .unsaved { padding: 0.6rem 0.75rem; font-size: 1.05rem; line-height: 1.3 }
}
