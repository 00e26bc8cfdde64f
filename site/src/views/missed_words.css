.spelled {
  font-size: 1.3rem;
}
