/* A page scrolls by whole pixels, which could otherwise leave a sliver out of sight. */
.instruction, .givens { scroll-margin: 1px; }

.instruction { font-size: 1.3rem; font-weight: 500; }

.givens { display: flex; flex-wrap: wrap; gap: 1rem 3.5rem; }
.given { display: grid; gap: 0.4rem; align-content: start; }
.given .math { font-size: clamp(1.35rem, 4.5vw, 1.9rem); }

.two-rows { display: flex; align-items: center; gap: 0.4em; white-space: nowrap; }
.matrix { display: flex; gap: 0.6em; padding: 0 0.55em; border-inline: 2px solid; border-radius: 0.7em / 50%; }
.matrix div { display: grid; }
