.marked-word {
  display: inline-grid;
  justify-items: center;
  margin-bottom: 0.15em;
  line-height: 1.45;
}

.original {
  padding: 0 0.14em;
  border-radius: 0.2em;
}

.is-wrong .original {
  background: var(--destructive-soft);
}

.pips {
  display: flex;
  gap: 2px;
  margin-top: 2px;
}

/* It's as tall as the tabs that it replaces, so that the line stays where it was. */
.verdict {
  display: flex;
  flex-wrap: wrap;
  align-items: center;
  justify-content: space-between;
  gap: 0.25rem 1rem;
  min-height: 38px;
}

h2 {
  margin: 0;
  font-size: 1.25rem;
}

.is-right h2 {
  color: var(--success);
}

.corrections:empty {
  display: none;
}

.corrections {
  margin: 0;
  padding: 0;
  list-style: none;
}

.corrections li {
  display: grid;
  grid-template-columns: 17rem minmax(0, 1fr);
  align-items: center;
  gap: 0 1rem;
  margin: 0;
  padding: 0.55rem 1.25rem;
  font-size: 0.95rem;
}

.corrections li + li {
  border-top: 1px solid var(--border);
}

.corrections p {
  margin: 0;
}

.corrections b {
  font-weight: 600;
}

.words {
  font-size: 1.6rem;
}

.words small {
  margin-left: 0.3em;
  font-size: 0.8rem;
  color: var(--muted-foreground);
}

.words small span {
  font-size: 1.15rem;
}

@media (max-width: 40rem) {
  .corrections li {
    grid-template-columns: minmax(0, 1fr);
    padding-inline: 0.25rem;
  }
}
