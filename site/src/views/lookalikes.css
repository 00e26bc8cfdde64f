hgroup {
  max-width: 44rem;
}

.families {
  --tile-width: 16rem;
}

.family {
  position: relative;
  padding-block: 0.8rem;
}

.family:hover {
  border-color: var(--ring);
}

.family.is-due {
  border-color: var(--warning-mark);
}

.family header {
  display: flex;
  align-items: center;
  justify-content: space-between;
  margin-bottom: 0.4rem;
  padding-bottom: 0.4rem;
  border-bottom: 1px solid var(--border);
}

.family a {
  font-size: 1.15rem;
  color: var(--muted-foreground);
  text-decoration: none;
}

/* The link covers the whole card. */
.family a::after {
  content: "";
  position: absolute;
  inset: 0;
}

dl {
  display: block;
  margin: 0;
}

dl div {
  display: flex;
  align-items: baseline;
  gap: 0.75rem;
}

dt {
  min-width: 3.75rem;
  font-size: 1.5rem;
  font-weight: 400;
  color: var(--foreground);
}

dd,
.entry header p {
  margin: 0;
  font-size: 0.9rem;
  color: var(--muted-foreground);
}

.sentences {
  display: grid;
  grid-template-columns: minmax(0, 1fr);
  gap: 1rem;
  width: min(100%, 50rem);
  margin: 0 auto;
}

.alert {
  margin: 0;
}

mark {
  padding: 0 0.15em;
  border-radius: 0.2em;
  background: var(--highlighter);
  color: inherit;
}

.entry {
  display: flex;
  flex-wrap: wrap;
  gap: 0.5rem 1rem;
}

.entry header {
  width: 8rem;
}

h2 {
  margin: 0;
  font-size: 2.4rem;
  font-weight: 400;
  line-height: 1.3;
}

.entry ul {
  display: grid;
  flex: 1 1 18rem;
  align-content: center;
  gap: 0.6rem;
  margin: 0;
  padding: 0;
  list-style: none;
}

.entry li,
.entry li p {
  margin: 0;
  overflow-wrap: anywhere;
}

.entry li p {
  font-size: 1.25rem;
}

.entry li a {
  font-size: 0.85rem;
  color: var(--muted-foreground);
}
