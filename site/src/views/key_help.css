.key-help {
  width: min(46rem, 100% - 2rem);
  max-width: none;
}

.key-columns {
  display: grid;
  grid-template-columns: repeat(auto-fit, minmax(9rem, 1fr));
  align-items: start;
  gap: 1rem 2.5rem;
}

h3 {
  margin: 0 0 0.4rem;
}

.keys-button {
  margin-right: auto;
}

.viet {
  font-size: 1.1rem;
}

.key-columns :global(dl) {
  margin: 0;
}
