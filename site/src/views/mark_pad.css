.pad {
  display: grid;
  grid-template-columns: 6.5rem minmax(0, 1fr);
  gap: 0.75rem 1.5rem;
}

fieldset {
  display: block;
  min-width: 0;
  margin: 0;
  padding: 0;
  border: 0;
}

legend {
  margin: 0 0 0.3rem;
  padding: 0;
  font-size: 0.8rem;
  font-weight: 600;
}

legend small {
  font-size: inherit;
  font-weight: 400;
  color: var(--muted-foreground);
}

.keys {
  display: flex;
  flex-wrap: wrap;
  align-items: center;
  gap: 0.4rem 1.25rem;
  min-height: 3rem;
}

.keys p {
  font-size: 0.85rem;
  color: var(--muted-foreground);
}

.choices {
  display: flex;
  gap: 0.3rem;
}

button {
  height: 3rem;
  padding: 0;
  background: var(--card);
  border: 1px solid var(--border);
  box-shadow: 0 2px 0 var(--border);
  color: var(--foreground);
  font-weight: 400;
  touch-action: manipulation;
}

button:hover {
  border-color: var(--ring);
}

button[aria-pressed="true"] {
  background: var(--selected);
  border-color: var(--ring);
  box-shadow: 0 2px 0 var(--ring);
}

.choices button {
  width: 3rem;
  font-size: 1.7rem;
}

.tones {
  grid-column: 1 / -1;
}

.tones .keys {
  display: grid;
  grid-template-columns: repeat(6, minmax(0, 1fr));
  gap: 0.4rem;
}

.tones button {
  display: grid;
  grid-template-columns: auto auto;
  place-content: center;
  place-items: center;
  gap: 0 0.4rem;
  height: 4.75rem;
  color: var(--muted-foreground);
}

.preview {
  grid-column: 1 / -1;
  font-size: 1.7rem;
  line-height: 1.5;
  color: var(--foreground);
}

@media (max-width: 40rem) {
  .pad {
    grid-template-columns: 4.9rem minmax(0, 1fr);
    gap: 0.6rem 0.8rem;
  }

  .keys {
    column-gap: 0.6rem;
  }

  .choices {
    gap: 0.2rem;
  }

  .choices button {
    width: 2.3rem;
    font-size: 1.45rem;
  }

  .tones .keys {
    gap: 0.25rem;
  }

  .tones button {
    grid-template-columns: auto;
    height: 5.25rem;
  }
}
