.drill {
  display: grid;
  grid-template-columns: minmax(0, 1fr);
  align-content: start;
  gap: 1rem;
  max-width: 54rem;
  min-height: 100dvh;
  margin: 0 auto;
  padding: clamp(0.5rem, 4vh, 3rem) 1rem 2rem;
}

.drill > header {
  display: flex;
  align-items: center;
  gap: 0.6rem;
}

h1 {
  flex: 1;
  margin: 0;
  font-size: 1.2rem;
}

.steps {
  display: flex;
  gap: 4px;
}

.steps span {
  width: clamp(0.6rem, 2.5vw, 1.75rem);
  height: 0.45rem;
  border-radius: 1rem;
  background: var(--input);
  opacity: 0.35;
}

.steps .step-right {
  background: var(--success-mark);
  opacity: 1;
}

.steps .step-wrong {
  background: var(--pen);
  opacity: 1;
}

/* A long passage or a long list of corrections doesn't push the buttons off the screen. */
.drill :global(.actions) {
  position: sticky;
  bottom: 0;
  margin: -0.5rem -1rem;
  padding: 0.5rem 1rem;
  border: 0;
  background: var(--table);
}

@media (max-width: 40rem) {
  .drill {
    gap: 0.6rem;
    padding-block: 0.4rem 0.5rem;
  }

  h1 {
    font-size: 1rem;
  }
}
