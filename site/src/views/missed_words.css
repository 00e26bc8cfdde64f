.spelled {
  font-size: 1.3rem;
}

.paper {
  --row-background: var(--card);
}
