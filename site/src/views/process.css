.process {
  display: grid;
  gap: 0.125rem;
  padding: 0.75rem;
  border-radius: var(--radius);
}

.ends {
  display: flex;
  gap: 1rem;
  justify-content: space-between;
}

input {
  width: 100%;
}
