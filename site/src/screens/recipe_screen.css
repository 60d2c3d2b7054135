.instructions { display: flex; flex-wrap: wrap; gap: 1.25rem }
.instructions:empty { display: none }
.instructions .sheet { flex: 2 1 16rem; font-size: 1.3rem }
.instructions .method { flex: 3 1 26rem }
.instructions h2 { margin-bottom: 1rem; padding-bottom: 0.5rem; border-bottom: 2px solid #d9776a }
.instructions li { margin-block: 0.7rem }
.instructions li::marker { color: var(--primary-text); font-weight: 700 }
.recent { margin-block: 2.5rem 0 }
.recent + :global(h2) { margin-top: 0.3rem }
