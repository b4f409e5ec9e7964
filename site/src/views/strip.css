.strip {
  position: relative;
  height: var(--strip-height, 1.75rem);
  background: linear-gradient(var(--border), var(--border)) center / 100% 1px no-repeat;
}

.band {
  position: absolute;
  inset-block: 0;
  background: color-mix(in srgb, var(--success-mark) 16%, transparent);
  border-inline: 1px solid var(--success-mark);
}

.grant {
  position: absolute;
  inset-block: -3px;
  background: color-mix(in srgb, var(--primary) 10%, transparent);
  border: 1px dashed var(--primary);
}

.dot,
.ring {
  position: absolute;
  width: var(--dot-size, 6px);
  aspect-ratio: 1;
  border-radius: 50%;
  translate: -50% -50%;
}

.dot {
  background: var(--success);
}

/* A miss has its own shape, so that it doesn't depend on telling red from green. */
.dot.out {
  background: var(--destructive);
  border-radius: 1px;
  rotate: 45deg;
}

.dot.out.granted {
  background: var(--primary);
}

.ring {
  border: 1px solid var(--input);
}

@media (prefers-reduced-motion: no-preference) {
  .dot {
    transition: left 0.15s ease-out;
  }
}
