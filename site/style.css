@import "stet/look";

@palette { color: #33479e; gray: warm }

:root {
  --radius: 10px;
  --font-size: 16px;
  --font-math: "Iowan Old Style", "Palatino Linotype", Palatino, Cambria, "Liberation Serif", serif;
  --font-heading: var(--font-math);
  --desk: light-dark(#f5f0e6, #17161a);
  --paper: light-dark(#fffdf8, #222127);
  --rule: light-dark(#e2d9c8, #3a3841);
  --right: light-dark(#1d7044, #6fd19b);
  --wrong: light-dark(#b3361f, #ff9580);
}

body { background: var(--desk); }
h1, h2, h3, p { margin: 0; }

.masthead, main { width: min(100% - 2rem, 70rem); margin-inline: auto; }
main { display: grid; grid-template-columns: minmax(0, 1fr); gap: 1.1rem; padding: 0 0 4rem; }

.masthead { display: flex; flex-wrap: wrap; align-items: center; gap: 0.6rem; padding-block: 1.3rem 1rem; }
.masthead h1 { margin-inline-end: auto; font-size: clamp(1.3rem, 4vw, 1.75rem); font-weight: 600; }
.masthead em { color: var(--primary-text); font-weight: 400; }

.choices { display: flex; flex-wrap: wrap; align-items: center; justify-content: space-between; gap: 0.7rem; }
.choices [role=tablist] { max-width: 100%; }

.desk { display: grid; grid-template-columns: minmax(0, 1fr) 18rem; gap: 1.5rem; align-items: start; padding: 0; margin: 0; }
.work { display: grid; grid-template-columns: minmax(0, 1fr); gap: 1rem; }

.sheet {
  display: grid;
  grid-template-columns: minmax(0, 1fr);
  gap: 0.9rem;
  padding: clamp(1rem, 3vw, 1.6rem);
  border: 1px solid var(--rule);
  border-radius: 14px;
  background: var(--paper);
  box-shadow: 0 1px 3px rgb(60 40 10 / 6%);
}

.math { font-family: var(--font-math); font-variant-numeric: lining-nums; }
.verdict { font-size: 1.45rem; }

@media (max-width: 56rem) {
  .desk { grid-template-columns: minmax(0, 1fr); }
}
