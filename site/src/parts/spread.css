.spread { display: grid; grid-template-columns: 2fr 3fr; padding: 0; overflow: hidden }
.words { padding: clamp(1rem, 3vw, 2rem); justify-content: center; --gap: 1rem }
.words :global(h1), .words :global(h2) { font-size: clamp(1.8rem, 4vw, 2.5rem); margin-block: 0.2rem }

/* Two sets of see-through stripes cross to make gingham. */
.tablecloth {
  --picture-size: clamp(10rem, 26vw, 19rem);
  display: grid;
  place-items: center;
  padding: clamp(0.75rem, 2vw, 1.5rem);
  background:
    repeating-linear-gradient(0deg, #5f8bbd38 0 1.5rem, transparent 0 3rem),
    repeating-linear-gradient(90deg, #5f8bbd38 0 1.5rem, transparent 0 3rem);
}

@media (width < 46rem) {
  .spread { grid-template-columns: 1fr }
}
