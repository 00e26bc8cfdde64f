.marked {
  color: var(--pen);
}
