.totals {
  --tile-width: 9.5rem;
  grid-template-columns: repeat(auto-fit, minmax(var(--tile-width), 1fr));
}

.totals li,
.details li {
  display: grid;
  align-content: start;
  gap: 0.3rem;
}

.totals h2 {
  margin: 0;
  font-size: 1.05rem;
}

.totals strong {
  font-size: 2.4rem;
  font-weight: 600;
  line-height: 1.2;
}

small {
  color: var(--muted-foreground);
}

.details {
  --tile-width: 10rem;
  gap: 0.75rem;
}

.details li {
  padding: 0.5rem 0.9rem 0.75rem;
}

.details header {
  display: flex;
  align-items: center;
  justify-content: space-between;
}

h3 {
  margin: 0;
  font-size: 2.1rem;
  font-weight: 400;
  line-height: 1.35;
}

.name {
  display: flex;
  align-items: center;
  gap: 0.4rem;
  margin: 0;
  color: var(--muted-foreground);
}

.slip {
  color: var(--warning);
}

.slip b {
  font-size: 1.05rem;
  line-height: 1;
}
