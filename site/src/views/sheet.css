.sheet {
  display: grid;
  gap: 0.75rem;
}

article {
  padding: 1.1rem 1.75rem 1.25rem 3rem;
  background: var(--ruled-margin), var(--card);
  border: 1px solid var(--border);
  border-radius: var(--radius);
  box-shadow: var(--paper-shadow);
  overflow-wrap: anywhere;
}

h2 {
  margin-bottom: 0.4rem;
  font-size: 1.15rem;
  font-weight: 700;
}

.around {
  --pen: currentColor;
  font-size: 1.15rem;
  line-height: 1.6;
  color: var(--muted-foreground);
}

.asked {
  margin: 0.35rem 0;
  font-size: clamp(1.6rem, 4vw, 2.4rem);
  line-height: 1.7;
}

.word {
  display: inline-block;
  max-width: 100%;
}

.is-pair {
  grid-template-columns: repeat(auto-fit, minmax(min(100%, 20rem), 1fr));
}

.is-pair .asked {
  font-size: clamp(1.35rem, 3vw, 1.65rem);
}

.is-pair .around {
  font-size: 0.95rem;
}

@media (max-width: 40rem) {
  article {
    padding: 0.7rem 0.9rem;
    background: var(--card);
  }

  .around {
    font-size: 1.05rem;
  }

  .is-pair h2 {
    margin-bottom: 0.1rem;
    font-size: 1rem;
  }

  .is-pair .asked {
    margin: 0.1rem 0;
    line-height: 1.5;
  }
}
