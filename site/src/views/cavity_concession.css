/* It keeps its height when it's empty, so that the rows hold still while a correction is dragged. */
.concession {
  display: flex;
  flex-wrap: wrap;
  grid-column: 2 / -1;
  gap: 0 1rem;
  align-items: center;
  min-height: 1.5rem;
  font-size: 0.85em;
}

button {
  font-size: inherit;
}

@media (max-width: 40rem) {
  .concession {
    grid-column: 1 / -1;
  }
}
