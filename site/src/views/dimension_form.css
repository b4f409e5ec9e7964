.links {
  gap: 0.125rem;
}

.links .row {
  min-height: 2.25rem;
}

.input {
  width: 6rem;
}
