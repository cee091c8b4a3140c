.copy-form {
  width: 52rem;
  max-width: calc(100vw - 2rem);
}

textarea {
  height: 45vh;
  max-height: none;
  font-family: var(--font-heading), var(--font-tibetan);
  font-size: 1.25rem;
  line-height: 1.9;
}
