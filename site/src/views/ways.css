.settling {
  --gap: 0.625rem;

  outline: none;
}

.planned:empty {
  display: none;
}

.planned .status {
  white-space: normal;
}

.ways {
  display: grid;
  grid-template-columns: repeat(auto-fit, minmax(13rem, 1fr));
  gap: 0.625rem;
  margin: 0;
  padding: 0;
  list-style: none;
}

li {
  display: flex;
  flex-direction: column;
  gap: 0.25rem;
  align-items: start;
  padding: 0.625rem 0.75rem;
  border: 1px solid var(--border);
  border-radius: var(--radius);
}

li:has(.best) {
  background: var(--selected);
  border-color: var(--ring);
}

li.closed {
  color: var(--muted-foreground);
  border-style: dashed;
}

b {
  display: flex;
  gap: 0.375rem;
  align-items: center;
  font-weight: 600;
}

small {
  flex: 1;
}
