.top-bar {
  display: flex;
  flex-wrap: wrap;
  gap: 0 2rem;
  align-items: center;
  min-height: 3.25rem;
  padding-inline: max(1rem, (100% - 80rem) / 2);
  background: var(--card);
  border-bottom: 1px solid var(--border);
}

.brand {
  display: flex;
  gap: 0.5rem;
  align-items: center;
  font-weight: 700;
}

.tools {
  display: flex;
  gap: 0.25rem;
  margin-inline-start: auto;
}

@media print {
  .top-bar {
    display: none;
  }
}
