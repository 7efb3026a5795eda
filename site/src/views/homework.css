h2 { font-size: 1.3rem; font-weight: 500; }

.field { display: grid; grid-template-columns: minmax(0, 1fr); align-content: start; gap: 0.3rem; }
.field > input { height: 3.1rem; font-size: clamp(1.2rem, 4vw, 1.6rem); }

.definitions { display: grid; grid-template-columns: repeat(auto-fit, minmax(min(12rem, 100%), 1fr)); gap: 0.5rem 1rem; }
.entry { display: flex; align-items: center; gap: 0.5rem; white-space: nowrap; }
.entry .math { font-size: 1.15rem; }
.entry span { min-width: 1.7rem; text-align: end; }
.entry input { flex: 1; min-width: 0; height: 2.6rem; }

.segmented { justify-self: start; max-width: 100%; }

/* Its height is steady, so that the answer doesn't jump about as she types the problem. */
.reading { display: grid; align-content: center; min-height: 5.5rem; padding-top: 0.9rem; border-top: 1px solid var(--rule); }
.as-read { font-size: clamp(1.35rem, 4.5vw, 1.9rem); }
.where { color: var(--muted-foreground); font-size: 1.1rem; }
.refusal { color: var(--wrong); font-weight: 500; }
.refusal:empty { position: absolute; }

footer { display: flex; margin: 0 -0.7rem -0.5rem; }
footer button { color: var(--muted-foreground); }
.owed-in { font-size: 0.85rem; }

@media (max-width: 34rem) {
  .segmented button { padding-inline: 0.5rem; font-size: 0.875rem; }
}
