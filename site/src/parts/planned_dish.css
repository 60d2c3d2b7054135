.planned {
  --picture-size: clamp(4.5rem, 12vw, 6rem);
  display: grid;
  grid-template-columns: var(--picture-size) 1fr;
  align-items: center;
  gap: 0.8rem 1rem;
  margin: 0;
  padding: 1rem;
}

.words { --gap: 0.2rem }
.waiting, .actions, .planned > :global(.note-slip) { grid-column: 1 / -1 }
.actions { justify-content: end }
.is-waiting { border: 2px dashed var(--muted-foreground); background: none }

.swap-heading { display: flex; align-items: start; justify-content: space-between; gap: 1rem }
.swap-heading h2 { font-size: 1.45rem }
.swap-heading button { flex: none }
.swaps { margin: 1rem 0 0; padding: 0; list-style: none; --gap: 0.7rem }
.swaps li { margin: 0 }
.swaps button { justify-content: start; width: 100%; text-align: start }
.swaps small { display: block }
