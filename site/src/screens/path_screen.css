.trail { --picture-size: clamp(4.5rem, 14vw, 7rem); width: 100%; max-width: 44rem; margin-inline: auto; padding: 0 }

.trail li {
  position: relative;
  isolation: isolate;
  display: grid;
  grid-template-columns: var(--picture-size) 1fr;
  align-items: center;
  gap: clamp(0.75rem, 3vw, 1.5rem);
  margin: 0;
  padding: 0.9rem;
  border-radius: 1.1rem;
}

/* Each step draws its own length of the line that joins them. */
.trail li::before {
  content: "";
  position: absolute;
  z-index: -1;
  inset-block: 0;
  left: calc(0.9rem + var(--picture-size) / 2 - 2px);
  border-left: 4px dotted var(--primary-text);
}

.trail li:first-child::before { top: 50% }
.trail li:last-child::before { bottom: 50% }
.trail li.taken::before { border-left: 4px solid var(--leaf) }
.trail .stack { --gap: 0.35rem }
.trail p { color: var(--muted-foreground) }
.trail p.last-resort { color: inherit; font-weight: 600 }
.taken h2 { font-size: 1.3rem }
.is-next { background: var(--blue-wash) }

.tick {
  display: grid;
  place-items: center;
  justify-self: center;
  width: 2.75rem;
  height: 2.75rem;
  border-radius: 50%;
  background: var(--leaf);
  color: var(--background);
}
