.top-bar {
  display: flex;
  flex-wrap: wrap;
  gap: 0 2rem;
  align-items: center;
  min-height: 3.25rem;
  padding-inline: max(1rem, (100% - 80rem) / 2);
  background: var(--card);
  border-bottom: 1px solid var(--border);
}

.brand {
  display: flex;
  gap: 0.5rem;
  align-items: center;
  font-weight: 700;
}

.tools {
  display: flex;
  gap: 0.25rem;
  margin-inline-start: auto;
}

.top-bar > :global([role="tablist"]) {
  border: 0;
  box-shadow: none;
}

@media (max-width: 69rem) {
  .top-bar {
    gap: 0.25rem 0.5rem;
    padding-top: 0.5rem;
  }

  .top-bar > :global([role="tablist"]) {
    order: 1;
    width: 100%;
  }
}

@media (max-width: 40rem) {
  .top-bar > :global([role="tablist"]) {
    flex-wrap: wrap;
    gap: 0 1rem;
  }

  .top-bar :global([role="tab"]) {
    font-size: 0.85rem;
  }

  .tools {
    gap: 0;
  }
}

@media print {
  .top-bar {
    display: none;
  }
}
