form {
  display: grid;
  grid-template-columns: minmax(0, 1fr);
  gap: 1rem;
  max-width: none;
}

input {
  height: 3.5rem;
  background: var(--card);
  font-size: 1.5rem;
}

p {
  margin: -0.4rem 0 0;
}

.muted {
  font-size: 0.9rem;
}
