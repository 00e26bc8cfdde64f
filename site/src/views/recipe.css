.recipe {
  display: grid;
  grid-template-columns: minmax(0, 1fr);
  gap: 1rem;
  width: min(100%, 50rem);
  margin: 0 auto;
}

.count {
  margin: 0;
  color: var(--muted-foreground);
}

.lines {
  margin: 0;
  padding-block: 0.5rem;
  list-style: none;
}

.lines li {
  display: grid;
  grid-template-columns: minmax(0, 1fr) 6rem;
  align-items: center;
  gap: 0.5rem;
  margin: 0;
  padding: 0.5rem 0;
}

.line {
  display: flex;
  flex-wrap: wrap;
  align-items: center;
  justify-content: space-between;
  gap: 0 1rem;
  overflow-wrap: anywhere;
}

.lines li + li {
  border-top: 1px solid var(--border);
}

[lang="vi"]:not(h1) {
  font-size: 1.25rem;
  overflow-wrap: anywhere;
}

.is-bare,
small {
  color: var(--muted-foreground);
}

.original {
  margin: 0;
  line-height: 1.9;
  white-space: pre-wrap;
}
