svg {
  flex: none;
  width: 10rem;
  print-color-adjust: exact;
}

.steel {
  fill: light-dark(#b9c3cd, #4a5560);
}

.plastic {
  fill: light-dark(#f6e9c4, #665a35);
}

.cut {
  fill: var(--cut);
}

.weld {
  fill: var(--weld);
}

text {
  font-size: 9px;
  text-anchor: middle;
  fill: var(--foreground);
}

.arrow {
  fill: none;
  stroke: var(--foreground);
  stroke-width: 0.75;
}

.head {
  fill: var(--foreground);
}
