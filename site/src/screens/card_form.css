.pictures { display: grid; grid-template-columns: repeat(auto-fill, minmax(4rem, 1fr)); gap: 0.3rem }
.pictures .option { position: relative; justify-content: center; padding: 0.2rem }
.pictures .option:not(:has(:checked)) { border-color: transparent }
.pictures .option:has(:focus-visible) { outline: 2px solid var(--primary-text); outline-offset: 2px }

/* The radio button lies unseen over its picture, and still takes the clicks and the keys. */
.pictures input { position: absolute; z-index: 1; inset: 0; width: 100%; height: 100%; opacity: 0; cursor: pointer }
