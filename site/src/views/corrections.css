.workspace {
  display: grid;
  grid-template-columns: minmax(21rem, 25rem) minmax(0, 1fr);
  gap: 1rem;
  align-items: start;
}

@media (max-width: 62rem) {
  .workspace {
    grid-template-columns: minmax(0, 1fr);
  }
}
