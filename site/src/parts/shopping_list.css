.shopping { --gap: 1.5rem }
h3 { padding-bottom: 0.4rem; border-bottom: 2px solid #d9776a }
.group p { margin-block: 0.7rem 0 }
ul { margin: 0; padding: 0; list-style: none }
li { margin: 0; border-bottom: 1px solid var(--line) }
.item strong { font-size: 1.35rem; font-weight: 600; line-height: 1.3 }
.item small { display: block; color: var(--muted-foreground); font-size: 1.05rem }
.is-ticked strong { color: var(--muted-foreground); text-decoration: line-through }

/* The whole row takes the tap, since he has a basket in his other hand. */
label { display: flex; align-items: start; gap: 0.9rem; width: 100%; max-width: none; min-height: 3.5rem; padding-block: 0.8rem; font-weight: 400; cursor: pointer }
input { flex: none; width: 1.9rem; height: 1.9rem; margin: 0 }
