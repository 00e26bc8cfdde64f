.summary {
  display: grid;
  gap: 0.75rem;
  padding: clamp(1rem, 4vw, 2rem);
}

h2 {
  margin: 0;
  font-size: clamp(1.5rem, 4vw, 2rem);
}

.done {
  margin: 0.5rem 0 0;
  padding: 0;
  list-style: none;
  font-size: 1.35rem;
}

.done li {
  display: flex;
  align-items: baseline;
  gap: 0.75rem;
  margin: 0;
  padding: 0.5rem 0;
  border-top: 1px solid var(--border);
  overflow-wrap: anywhere;
}

.done li > span {
  font-size: 1rem;
  color: var(--muted-foreground);
}

.done .is-right > span {
  color: var(--success);
}

p {
  margin: 0;
}
