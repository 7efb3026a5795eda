.posed { display: grid; grid-template-columns: minmax(0, 1fr); gap: inherit; scroll-margin: 1rem; }

footer { display: flex; gap: 0.3rem; margin: 0 -0.7rem -0.5rem; }
footer button { color: var(--muted-foreground); }
