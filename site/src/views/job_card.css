.job {
  padding-block: 0.75rem;
  break-inside: avoid;
}

.job::marker {
  font-weight: 700;
}

.summary {
  display: flex;
  gap: 0.5rem 1.5rem;
  align-items: start;
  justify-content: space-between;
}

h3 {
  margin: 0;
  font-size: 1.05rem;
}

p {
  margin: 0.25rem 0 0;
}

.cut {
  color: var(--cut);
}

.weld {
  color: var(--weld);
}

@media screen and (max-width: 40rem) {
  .summary {
    flex-direction: column;
  }
}
