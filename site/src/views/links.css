.linked {
  --dot-size: 8px;
  --strip-height: 2.25rem;

  display: grid;
  grid-template-columns: var(--lane-columns);
  gap: 0.375rem 1rem;
  align-items: center;
  margin-top: 0.375rem;
  padding: 0.5rem 0.5rem 0;
  border-top: 1px dashed var(--border);
}

button {
  display: flex;
  gap: 0.375rem;
  align-items: center;
  justify-content: start;
  text-align: start;
  white-space: normal;
}

.standing {
  display: grid;
  justify-items: start;
}

@media (max-width: 40rem) {
  .linked > :global(.strip) {
    grid-area: 2 / 1 / auto / -1;
  }

  .standing {
    justify-items: end;
  }
}
