.notice {
  max-width: none;
  margin: 0;
  padding: 0.375rem 1rem;
  text-align: center;
  background: var(--selected);
}

@media print {
  .notice {
    display: none;
  }
}
