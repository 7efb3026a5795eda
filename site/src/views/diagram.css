.diagram {
  --row: 2.5rem;
  display: flex;
  align-items: end;
  padding: 0.2rem 0.5rem 0.4rem;
  overflow-x: auto;
}

/* Margins center it, since `justify-content` would push one end of a wide diagram out of reach. */
.diagram::before, .diagram::after { content: ""; margin: auto; }

/* The markup is in acting order. Reversing it also starts a wide diagram scrolled to its start. */
.right_to_left { --undrawn: inset(0 0 0 100%); flex-direction: row-reverse; }

.beads { flex: none; z-index: 1; }
.slot { display: grid; place-items: center; height: var(--row); }

.layer { flex: 0 1 14rem; min-width: min-content; }
.layer-head { min-width: 4.2rem; margin-inline: -0.8rem; display: grid; justify-items: center; justify-content: center; line-height: 1.25; white-space: nowrap; }
.layer-name { font-size: 1.25rem; }
.layer-head small { display: flex; align-items: center; gap: 0.15rem; color: var(--muted-foreground); font-size: 0.75rem; }

.strings { position: relative; }
.strings svg { position: absolute; inset: 0; width: 100%; height: 100%; overflow: visible; }
path { fill: none; stroke: var(--point); stroke-width: 2.5; vector-effect: non-scaling-stroke; transition: opacity 0.2s; }
.has-lit path { opacity: 0.3; }
.gray path { stroke: var(--foreground); stroke-width: 1.5; }
.has-lit .lit path { opacity: 1; stroke: var(--point); stroke-width: 5; }

@media (prefers-reduced-motion: no-preference) {
  .lit { animation: draw-string 0.45s ease-out; }
}

@keyframes draw-string {
  from { clip-path: var(--undrawn, inset(0 100% 0 0)); }
  to { clip-path: inset(0); }
}
