.best {
  display: grid;
  grid-template-columns: 2fr 3fr;
  padding: 0;
  overflow: hidden;
  outline: none;
  scroll-margin: 6rem;
}

.best > div { margin: 0 }
.best h2 { font-size: clamp(1.8rem, 4vw, 2.4rem); margin-block: 0.2rem }
.words { padding: clamp(1rem, 3vw, 2rem); justify-content: center; --gap: 1rem }
.takes { display: flex; align-items: center; gap: 0.4rem }
.lesson { padding: 0.8rem 1rem; border-radius: var(--radius); background: var(--leaf-wash) }
.lesson strong { color: var(--leaf) }

.others {
  display: grid;
  grid-template-columns: repeat(auto-fit, minmax(min(22rem, 100%), 1fr));
  gap: 1.25rem;
  padding: 0;
}

.other { display: flex; gap: 1.1rem; --picture-size: clamp(4rem, 12vw, 7rem) }
.other .stack { flex: 1; --gap: 0.6rem }
.other button { align-self: start; margin-top: auto }

@media (width < 46rem) {
  .best { grid-template-columns: 1fr }
}
