@import "stet/look";

@palette { color: #1f5f9e; gray: cool }

:root {
  --radius: 8px;

  /* Cutting is the blue of layout dye, and welding the orange of hot steel. */
  --cut: light-dark(#1560b8, #7db7ff);
  --weld: light-dark(#b4470b, #ffa45e);
}

main.flow {
  max-width: 84rem;
}

dialog:has(.fields, .multi-select) {
  width: 36rem;
}

.fields {
  display: grid;
  grid-template-columns: repeat(auto-fit, minmax(13rem, 1fr));
  gap: 0.875rem 1rem;
  align-items: start;
}

/* A column grows to fit its cells, in any font, where a data table would cut them off. */
.failures table {
  table-layout: auto;
}

.failures :is(td, th) {
  max-width: none;
}

.badge.work-cut {
  color: var(--cut);
  background: color-mix(in srgb, var(--cut) 13%, transparent);
}

.badge.work-weld {
  color: var(--weld);
  background: color-mix(in srgb, var(--weld) 13%, transparent);
}

@media print {
  :root {
    --background: white;
  }

  /* A data table reaches a little past its parent on each side. */
  main.flow {
    padding: 0 0.75rem;
  }
}

@media screen {
  main.flow {
    padding-top: 1.25rem;
  }

  section > .failures {
    max-height: 32rem;
  }
}
