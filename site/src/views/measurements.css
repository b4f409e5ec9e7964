.readings {
  max-height: calc(100dvh - 14rem);
  min-height: 16rem;
}

.readings :global(td) {
  border-inline-end: 1px solid var(--border);
}

.readings :global(tr > :first-child) {
  padding-inline-start: 0.625rem;
}

/* A dimension's first cavity is the only row that repeats nothing. */
.readings :global(tr:not(:has(.repeated)) > td) {
  border-top: 1px solid var(--input);
}

.repeated {
  color: var(--muted-foreground);
}

.out {
  margin-inline: -0.3rem;
  padding: 0.1rem 0.3rem;
  font-weight: 600;
  color: var(--destructive);
  background: var(--destructive-soft);
  border-radius: 4px;
}

.doubtful {
  font-size: 0.85em;
  font-weight: 600;
  color: var(--destructive);
}

.readings :global(tr:has(.doubtful) > :first-child) {
  box-shadow: inset 3px 0 var(--destructive);
}

/* The grid styles a field only if it's directly inside its cell. */
.editor :global(input) {
  text-align: end;
  background: none;
  border: 0;
  outline: 0;
  box-shadow: none;
}
