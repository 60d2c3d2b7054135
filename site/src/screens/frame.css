.brand { font: 600 1.45rem var(--font-heading) }
.brand img { width: 2.2rem; height: 2.2rem }

.sample { padding: 0.6rem 1rem; border: 2px dashed var(--primary-text); border-radius: var(--radius) }
.sample p { flex: 1 1 16rem }
