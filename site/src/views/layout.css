.brand {
  font-size: 1.15rem;
  line-height: 1.15;
}

.logo {
  display: grid;
  flex: none;
  place-items: center;
  width: 2rem;
  height: 2rem;
  padding-top: 0.3rem;
  border-radius: 8px;
  background: var(--primary);
  color: var(--primary-foreground);
  font-size: 1.4rem;
  line-height: 1;
}

.page {
  display: grid;
  grid-template-columns: minmax(0, 1fr);
  align-content: start;
  gap: 2rem;
  width: 100%;
  max-width: 75rem;
  margin: 0 auto;
  padding: clamp(1.25rem, 4vw, 2.5rem) clamp(1rem, 3vw, 2rem) 4rem;
}

/* The look draws a count in the navigation as plain text, except on a phone. */
nav .badge {
  min-width: 1.25rem;
  height: 1.25rem;
  justify-content: center;
  padding: 0 0.35rem;
  border-radius: 1rem;
  background: var(--pen);
  color: var(--card);
  font-size: 0.8rem;
  font-weight: 700;
  line-height: 1;
}
