.controls,
.paper {
  width: 100%;
  max-width: 59rem;
  margin-inline: auto;
}

.paper {
  color: var(--foreground);
  background: white;
}

.paper :global(:is(td, th)) {
  height: auto;
  background: white;
  padding-block: 0.25rem;
}

h1 {
  margin: 0 0 0.75rem;
}

.paper > :global(h2) {
  margin: 1.5rem 0 0.5rem;
  padding-bottom: 0.25rem;
  border-bottom: 2px solid var(--foreground);
  break-after: avoid;
}

.title-block {
  display: flex;
  flex-wrap: wrap;
  margin: 0;
  border: solid var(--foreground);
  border-width: 1px 0 0 1px;
}

.title-block div {
  flex: auto;
  padding: 0.375rem 0.625rem;
  border: solid var(--foreground);
  border-width: 0 1px 1px 0;
}

dt {
  font-size: 0.8em;
  color: var(--muted-foreground);
}

dd {
  margin: 0;
  font-weight: 600;
}

.paper > :global(:is(.doubts, .odd-gaps)) {
  margin-top: 1.25rem;
}

.signatures {
  display: flex;
  gap: 2rem;
  padding-top: 3.5rem;
  break-inside: avoid;
}

.signatures span {
  flex: 1;
  font-size: 0.85em;
  border-top: 1px solid var(--foreground);
}

@media screen {
  .paper {
    padding: clamp(1rem, 5vw, 3rem);
    box-shadow: 0 0 0 1px #0001, 0 6px 24px #0002;
  }
}

@media print {
  .controls {
    display: none;
  }

  .paper {
    max-width: none;
    font-size: 10pt;
  }
}
