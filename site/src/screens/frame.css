.brand { font: 600 1.45rem var(--font-heading) }
.brand img { width: 2.2rem; height: 2.2rem }
