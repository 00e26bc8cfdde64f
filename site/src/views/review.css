.counts {
  display: grid;
  grid-template-columns: repeat(3, minmax(0, 1fr));
  gap: clamp(0.5rem, 2vw, 1rem);
  margin: 0;
}

.counts div {
  display: block;
  padding-inline: clamp(0.75rem, 3vw, 1.25rem);
}

dt {
  font: 600 1.05rem var(--font-heading);
  color: var(--foreground);
}

dd {
  margin: 0.3rem 0 0;
  font-size: 2.4rem;
  font-weight: 600;
  line-height: 1.2;
}
