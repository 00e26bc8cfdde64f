.spelled {
  font-size: 1.3rem;
}

.paper {
  --row-background: var(--card);
}

/* On one line, the last heading would push its numbers off a phone's screen. */
.keeps-columns :global(th),
.keeps-columns :global(th *) {
  white-space: normal;
}
