.concession {
  display: flex;
  flex-wrap: wrap;
  grid-column: 2 / -1;
  gap: 0 1rem;
  align-items: center;
  min-height: 1.5rem;
  font-size: 0.85em;
}

button {
  font-size: inherit;
}

/* It's at the far end, where it holds still as the others come and go. */
.answer {
  margin-inline-start: auto;
}

@media (max-width: 40rem) {
  .concession {
    grid-column: 1 / -1;
  }
}
