.shopping { --gap: 1.5rem; outline: none }
.heading { justify-content: space-between; --gap: 0.75rem }
.all-ticked { display: none }
h3 { padding-bottom: 0.4rem; border-bottom: 2px solid #d9776a }
.group p { margin-block: 0.7rem 0 }
ul { margin: 0; padding: 0; list-style: none }
li { margin: 0; border-bottom: 1px solid var(--line) }
.item strong { font-size: 1.35rem; font-weight: 600; line-height: 1.3 }
.item small { display: block; color: var(--muted-foreground); font-size: 1.05rem }
.amount { display: inline-block }
.is-ticked strong { color: var(--muted-foreground); text-decoration: line-through }

/* The whole row takes the tap, since he has a basket in his other hand. */
label { display: flex; align-items: start; gap: 0.9rem; width: 100%; max-width: none; min-height: 3.5rem; padding-block: 0.8rem; font-weight: 400; cursor: pointer }
input { flex: none; width: 1.9rem; height: 1.9rem; margin: 0 }

/* Paper has only what's still to buy. Everything that isn't the list, or round it, is left off. */
@media print {
  :global(body:has(#shopping) :not(#shopping, #shopping *, :has(#shopping))), .is-ticked { display: none }
  .shopping { padding: 0; border: 0; background: none }
  .all-ticked { display: block }
  h2 { font-size: 28pt }
  h3 { font-size: 22pt; break-after: avoid }
  li { break-inside: avoid }
  label { padding-block: 0.4rem }
  p, .item strong { font-size: 20pt }
  .item small { color: inherit; font-size: 16pt }
}
