.stats {
  gap: 0.75rem;
  margin-block: -0.25rem 1.25rem;
}

.stats > div {
  gap: 0;
  padding: 0 0 0 0.75rem;
  border-top: 0;
  border-inline-start: 2px solid var(--border);
}

dt + dd {
  font-size: clamp(1.125rem, 3vw, 1.375rem);
  line-height: 1.3;
}

.weld {
  color: var(--weld);
}
