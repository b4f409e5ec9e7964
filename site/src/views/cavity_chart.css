.chart {
  --dot-size: 8px;
  --strip-height: 1.625rem;
  --thumb: 14px;
}

.lane {
  display: grid;
  grid-template-columns: var(--lane-columns);
  gap: 0 1rem;
  align-items: center;
  padding: 0.25rem 0.5rem;
}

.lane.all {
  margin-bottom: 0.25rem;
  background: var(--muted);
  border-radius: var(--radius);
}

.heading {
  font-size: 0.85em;
}

.axis {
  position: relative;
  height: 1.4em;
}

.axis span {
  position: absolute;
  padding-inline: 0.2em;
}

.who {
  display: grid;
  line-height: 1.3;
}

b {
  font-weight: 600;
}

.error {
  color: var(--muted-foreground);
}

.error.notable {
  color: var(--warning);
  font-weight: 600;
}

.error.doubtful {
  color: var(--destructive);
  font-weight: 600;
}

.entry {
  display: flex;
  gap: 0.5rem;
  align-items: center;
}

.entry input {
  width: 5rem;
  text-align: end;
}

/* The track is colored by the work that each direction takes, which is the reverse for a hole. */
input[type="range"] {
  --smaller: var(--weld);
  --larger: var(--cut);

  display: block;
  width: calc(100% + var(--thumb));
  max-width: none;
  height: 1rem;
  min-height: 0;
  margin: 0 calc(var(--thumb) / -2);
  padding: 0;
  overflow: visible;
  appearance: none;
  cursor: ew-resize;
  touch-action: pan-y;
  background: linear-gradient(
      to right,
      color-mix(in srgb, var(--smaller) 45%, transparent) var(--start),
      color-mix(in srgb, var(--larger) 45%, transparent) var(--start)
    )
    center / calc(100% - var(--thumb)) 3px no-repeat;
}

input[type="range"].grows-by-hole {
  --smaller: var(--cut);
  --larger: var(--weld);
}

input[type="range"]::-webkit-slider-runnable-track {
  height: auto;
  background: none;
}

input[type="range"]::-webkit-slider-thumb {
  width: var(--thumb);
  height: var(--thumb);
  margin: 0;
  appearance: none;
  box-shadow: none;
  border-image: none;
  background: var(--card);
  border: 2px solid var(--foreground);
  border-radius: 50%;
}

input[type="range"]::-moz-range-thumb {
  box-sizing: border-box;
  width: var(--thumb);
  height: var(--thumb);
  background: var(--card);
  border: 2px solid var(--foreground);
  border-radius: 50%;
}

@media (max-width: 40rem) {
  .chart {
    --thumb: 22px;
  }

  .lane {
    gap: 0.375rem;
    padding: 0.5rem 0.75rem;
  }

  .plot,
  .axis {
    grid-area: 2 / 1 / auto / -1;
  }

  .entry {
    flex-direction: row-reverse;
  }

  input[type="range"] {
    height: 1.75rem;
  }
}
