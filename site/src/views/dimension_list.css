.dimensions {
  margin: 0;
  padding: 0;
  list-style: none;
  max-height: max(27rem, 100dvh - 24rem);
  overflow: auto;
  background: var(--card);
  border: 1px solid var(--border);
  border-radius: var(--radius);
}

li + li {
  border-top: 1px solid var(--border);
}

button {
  display: grid;
  grid-template-columns: 7.5rem 1fr 5.75rem;
  gap: 0.5rem;
  align-items: center;
  width: 100%;
  padding: 0.5rem 0.75rem;
  border-radius: 0;
  text-align: start;
  outline-offset: -2px;
}

button:hover {
  background: var(--muted);
}

button[aria-current="true"] {
  background: var(--selected);
  box-shadow: inset 3px 0 var(--primary);
}

button > :global(.badge) {
  justify-self: end;
}

.name {
  display: grid;
  line-height: 1.3;
  overflow-wrap: anywhere;
}

b {
  font-weight: 600;
}
