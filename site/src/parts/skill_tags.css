ul { padding: 0; --gap: 0.45rem }

li {
  display: flex;
  align-items: center;
  gap: 0.3rem;
  margin: 0;
  padding: 0.2rem 0.75rem;
  border: 1px dashed;
  border-radius: 2rem;
  color: var(--muted-foreground);
  font-size: 1rem;
}

.is-shown { border: 1px solid transparent; background: var(--leaf-wash); color: var(--leaf) }
