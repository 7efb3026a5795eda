footer { display: flex; gap: 0.3rem; margin: 0 -0.7rem -0.5rem; }
footer button { color: var(--muted-foreground); }
