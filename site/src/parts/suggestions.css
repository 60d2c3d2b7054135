.best { outline: none; scroll-margin: 6rem }

.others {
  display: grid;
  grid-template-columns: repeat(auto-fit, minmax(min(22rem, 100%), 1fr));
  gap: 1.25rem;
  padding: 0;
}

.other { display: flex; gap: 1.1rem; --picture-size: clamp(4rem, 12vw, 7rem) }
.other .stack { flex: 1; --gap: 0.6rem }
.other button { align-self: start; margin-top: auto }

.on-plan { align-self: start; font-size: 1rem }
.best .on-plan { margin-top: 0.5rem }
