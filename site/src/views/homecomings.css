.chart { display: grid; grid-template-columns: minmax(0, 1fr); overflow-x: auto; }
.lane { display: flex; justify-content: safe center; }
.label { flex: none; align-self: center; width: calc(var(--label-width) * 0.95); padding-inline-end: 0.6rem; text-align: end; white-space: nowrap; }
.math.label { font-size: 1.1rem; }

.cell { display: grid; flex: 0 1 3rem; place-items: center; min-width: 1rem; height: 2.3rem; }
small { color: var(--muted-foreground); font-size: 0.75rem; }

.cycle .cell { background: linear-gradient(var(--rule) 0 0) center / 100% 2px no-repeat; }
.cycle .cell::after { content: ""; width: 0.35rem; aspect-ratio: 1; border-radius: 50%; background: var(--point); }
.cycle .home::after { width: 1rem; }

.lane .picked { background-color: color-mix(in srgb, var(--tone) 14%, transparent); color: var(--tone); font-weight: 700; }
.lane:first-child .picked { border-radius: 8px 8px 0 0; }
.lane:last-child .picked { border-radius: 0 0 8px 8px; }

/* A contrast theme paints over backgrounds, so the cells take its colors for themselves. */
@media (forced-colors: active) {
  .cycle .cell, .picked {
    forced-color-adjust: none;
    --point: CanvasText;
    --tone: CanvasText;
    --rule: color-mix(in srgb, CanvasText 60%, Canvas);
  }
}
