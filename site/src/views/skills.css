.pip {
  display: inline-grid;
  flex: none;
  place-items: center;
  width: 1.25rem;
  height: 1.25rem;
  border-radius: 50%;
  background: var(--success-soft);
  color: var(--success);
  font-size: 0.9rem;
  line-height: 1;
}

.pip :global(svg) {
  width: 0.75rem;
  height: 0.75rem;
}

.pip-wrong {
  border-radius: 4px;
  background: var(--destructive-fill);
  color: var(--destructive-foreground);
}

.scores {
  display: flex;
  flex-wrap: wrap;
  gap: 0.3rem 1.25rem;
  margin: 0;
  padding: 0;
  list-style: none;
  font-size: 0.9rem;
}

.scores li {
  display: flex;
  align-items: center;
  gap: 0.35rem;
  margin: 0;
}
