p,
ol,
ul {
  margin: 0;
}

.unsettled {
  margin-top: 1.25rem;
  padding: 0.75rem 1rem;
  border: 2px solid var(--destructive);
}

.unsettled h2,
:global(:is(.doubts, .odd-gaps)) h2 {
  margin: 0 0 0.5rem;
  color: var(--destructive);
  break-after: avoid;
}

:global(.odd-gaps) h2 {
  color: var(--warning);
}
