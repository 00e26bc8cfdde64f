form {
  width: min(100%, 44rem);
  max-width: none;
  margin: 0 auto;
}

p {
  margin: 0;
  overflow-wrap: anywhere;
}

input,
textarea {
  font-size: 1.2rem;
}

input {
  height: 2.75rem;
}

textarea {
  min-height: 16rem;
  max-height: 55vh;
  line-height: 1.6;
}
