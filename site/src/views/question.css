.question {
  display: grid;
  grid-template-columns: minmax(0, 1fr);
  gap: 1rem;
  outline: none;
}

.help {
  margin-right: auto;
}

.tile {
  display: inline-block;
  padding: 0 0.14em;
  border-radius: 0.2em 0.2em 0 0;
  box-shadow: 0 2px 0 var(--border);
  font: inherit;
  line-height: 1.45;
  touch-action: manipulation;
}

.tile:hover {
  background: var(--muted);
}

.tile[aria-current="true"] {
  background: var(--highlighter);
  box-shadow: 0 3px 0 var(--ring);
  outline-color: transparent;
}
