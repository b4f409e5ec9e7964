.alert {
  max-width: 59rem;
  margin-inline: auto;
}

p:not(.alert) {
  margin: 0.75rem 0 0;
}

.request {
  display: flex;
  flex-wrap: wrap;
  gap: 0.5rem 2.5rem;
  margin: 0 0 0.5rem;
  break-after: avoid;
}

dt {
  font-size: 0.8em;
  color: var(--muted-foreground);
}

dd {
  margin: 0;
  font-weight: 600;
}

/* The columns are only as wide as their text, where a data table would stretch the last one. */
.covered :global(table) {
  table-layout: auto;
  width: auto;
}

.covered :global(:is(td, th)) {
  max-width: none;
}

.answer {
  margin-top: 0.75rem;
  padding: 0.625rem 0.75rem;
  border: 1px solid var(--foreground);
  break-inside: avoid;
}

.answer div {
  display: flex;
  flex-wrap: wrap;
  gap: 0.875rem 1.5rem;
  align-items: baseline;
  margin-top: 0.875rem;
}

.choice::before {
  display: inline-block;
  margin-inline-end: 0.5em;
  content: "";
  width: 0.9em;
  height: 0.9em;
  border: 1px solid var(--foreground);
}

.blank {
  display: inline-block;
  margin-inline-start: 0.375em;
  width: 5.5rem;
  border-bottom: 1px solid var(--foreground);
}

/* On a phone, a heading's Chinese goes whole onto a second line. */
@media screen and (max-width: 40rem) {
  .covered :global(th) {
    white-space: normal;
    word-break: keep-all;
  }
}

@media print {
  .alert {
    display: none;
  }
}
