.meter {
  height: 6px;
  border-radius: 3px;
  background: var(--accent);
  overflow: hidden;
}

.meter div {
  height: 100%;
  border-radius: inherit;
  background: var(--chart-1);
}
