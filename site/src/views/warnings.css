div {
  padding: 0.75rem 1rem;
  border: 2px solid var(--destructive);
}

.odd-gaps {
  border-color: var(--warning);
}

ul {
  margin: 0.375rem 0 0;
  font-weight: 600;
}
