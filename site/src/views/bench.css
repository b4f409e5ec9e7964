article {
  --gap: 0.625rem;
  --lane-columns: 7.5rem minmax(0, 1fr) 11.5rem;
}

.top {
  display: flex;
  gap: 0.75rem 1.5rem;
  align-items: start;
  justify-content: space-between;
}

.findings {
  margin: 0.375rem 0 0;
}

.cut {
  color: var(--cut);
}

.weld {
  color: var(--weld);
}

@media (max-width: 40rem) {
  article {
    --lane-columns: 1fr auto;
  }

  .top {
    flex-direction: column;
  }
}
