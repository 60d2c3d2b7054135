.planned {
  --picture-size: clamp(4.5rem, 12vw, 6rem);
  display: grid;
  grid-template-columns: var(--picture-size) 1fr;
  align-items: center;
  gap: 0.8rem 1rem;
  margin: 0;
  padding: 1rem;
}

.words { --gap: 0.2rem }
.waiting, .actions, .planned > :global(.note-slip) { grid-column: 1 / -1 }
.actions { justify-content: end }
.is-waiting { border: 2px dashed var(--muted-foreground); background: none }
