.welcome {
  display: grid;
  grid-template-columns: repeat(auto-fit, minmax(min(100%, 22rem), 1fr));
  align-items: center;
  gap: 1.5rem 3.5rem;
  margin-bottom: 0.5rem;
}

h1 {
  max-width: 14em;
  font-size: clamp(2rem, 4.5vw, 3rem);
  line-height: 1.1;
}

.welcome p {
  font-size: 1.1rem;
  color: var(--muted-foreground);
}

.welcome .button {
  max-width: 100%;
  height: auto;
  min-height: 2.75rem;
  padding-block: 0.4rem;
  white-space: normal;
  overflow-wrap: anywhere;
}

figure {
  margin: 0;
  padding: 1.5rem;
  rotate: 1deg;
}

figcaption {
  margin: 0;
  font-size: 1rem;
  text-align: center;
  color: var(--muted-foreground);
}

figcaption b {
  padding: 0 0.2em;
  border-radius: 0.2em;
  background: var(--highlighter);
  font-size: 1.8rem;
  font-weight: 400;
  color: var(--foreground);
}

dl {
  display: grid;
  grid-template-columns: repeat(4, 1fr);
  gap: 0;
  margin: 1.25rem 0 0;
  text-align: center;
}

dl div {
  display: block;
}

dl div + div {
  border-left: 1px solid var(--border);
}

dt {
  font-size: clamp(1.8rem, 4.5vw, 3rem);
  font-weight: 400;
  line-height: 1.4;
  color: var(--foreground);
}

dd {
  margin: 0;
  font-size: clamp(0.75rem, 2vw, 0.9rem);
  color: var(--muted-foreground);
}

.dish {
  position: relative;
  display: grid;
  grid-template: auto 1fr auto auto / minmax(0, 1fr);
  gap: 0.6rem;
}

.dish:hover {
  border-color: var(--ring);
}

h3 {
  margin: 0;
  font-size: 1.5rem;
  overflow-wrap: anywhere;
}

h3 a {
  color: inherit;
  text-decoration: none;
}

/* The title's link covers the whole card. */
h3 a::after {
  content: "";
  position: absolute;
  inset: 0;
}

.opening p {
  margin: 0;
  overflow: hidden;
  font-size: 1.1rem;
  line-height: 1.55;
  color: var(--muted-foreground);
  text-overflow: ellipsis;
  white-space: nowrap;
}

.opening .restored {
  color: var(--foreground);
}

footer {
  display: flex;
  align-items: center;
  justify-content: space-between;
}

footer .button {
  position: relative;
}
