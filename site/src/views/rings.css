.rings { display: flex; flex-wrap: wrap; align-items: center; gap: 0.3rem 0.7rem; }
circle { fill: var(--paper); stroke: var(--point); stroke-width: 1.75; }
path { fill: none; stroke: var(--point); stroke-width: 1.5; stroke-linecap: round; stroke-linejoin: round; }

text {
  fill: var(--point);
  font: 600 15px var(--font-math);
  font-variant-numeric: lining-nums;
  text-anchor: middle;
  dominant-baseline: central;
}
