.welcome { display: grid; grid-template-columns: minmax(0, 1fr); gap: 1.2rem; width: min(100%, 56rem); margin: 1.5rem auto 0; text-align: center; }
.lead { max-width: 40rem; margin-inline: auto; color: var(--muted-foreground); font-size: 1.15rem; text-wrap: balance; }
h2 { margin-top: 0.6rem; font-size: clamp(1.45rem, 4vw, 2rem); text-wrap: balance; }

.directions { display: grid; grid-template-columns: repeat(auto-fit, minmax(min(17rem, 100%), 1fr)); gap: 1.2rem; text-align: center; }
.example { font-size: 1.7rem; font-weight: 400; font-variant-numeric: lining-nums; }
.example strong { color: var(--primary-text); }
.muted { font-size: 0.875rem; }
.sheet { grid-template-rows: auto auto 1fr auto; }
.sheet.chosen { border-color: var(--primary-text); }
button { align-self: end; height: 2.8rem; }
