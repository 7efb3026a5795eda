.workbench { display: grid; grid-template-columns: minmax(0, 1fr) 20rem; gap: 1.5rem; align-items: start; }
h2 { font-size: 1.3rem; font-weight: 500; }

.entry { display: flex; align-items: center; gap: 0.6rem; white-space: nowrap; }
.entry .math { font-size: clamp(1.2rem, 4vw, 1.6rem); }
.entry input { flex: 1; min-width: 0; height: 3.1rem; }

dl { display: grid; grid-template-columns: minmax(0, 1fr); gap: 0.8rem; margin: 0; }
dl > div { display: block; }
dt, label { color: var(--muted-foreground); font-size: 0.85rem; font-weight: 400; }
dd { margin: 0; }
dd.math, .power { font-size: 1.3rem; }
.powers { padding-top: 0.8rem; border-top: 1px solid var(--rule); }

@media (max-width: 56rem) {
  .workbench { grid-template-columns: minmax(0, 1fr); }
}
