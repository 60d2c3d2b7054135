.tonight { background: var(--leaf-wash); --gap: 0.4rem; --pot-width: 3rem }
ul { display: flex; flex-wrap: wrap; gap: 0.5rem 2rem; padding: 0 }
li { display: flex; align-items: end; gap: 0.6rem; margin: 0; color: var(--leaf); font-weight: 700 }

@media (prefers-reduced-motion: no-preference) {
  li :global(.herb-pot) { transform-origin: bottom; animation: sprout 0.9s ease-out }
}

@keyframes sprout {
  from { scale: 0.3; opacity: 0 }
}
