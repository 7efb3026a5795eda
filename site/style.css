@import "stet/look";

@palette { color: #33479e; gray: warm }

:root {
  --radius: 10px;
  --font-size: 16px;
  --font-math: "Iowan Old Style", "Palatino Linotype", Palatino, Cambria, "Liberation Serif", serif;
  --font-heading: var(--font-math);
  --desk: light-dark(#f5f0e6, #17161a);
  --paper: light-dark(#fffdf8, #222127);
  --rule: light-dark(#e2d9c8, #3a3841);
  --right: light-dark(#1d7044, #6fd19b);
  --wrong: light-dark(#b3361f, #ff9580);
}

html, body { background: var(--desk); }

/* A scroll bar that came with her next ring would otherwise move the keys sideways. */
html { overflow-y: scroll; }

h1, h2, h3, p { margin: 0; }
h1, h2, h3 { font-family: var(--font-math); letter-spacing: 0; }

.masthead, main { width: min(100% - 2rem, 70rem); margin-inline: auto; }
main { padding: 0 0 4rem; }
.drill:not([hidden]) { display: grid; grid-template-columns: minmax(0, 1fr); gap: 1.1rem; }

.masthead { display: flex; flex-wrap: wrap; align-items: center; gap: 0.6rem; padding-block: 1.3rem 1rem; }
.masthead h1 { margin-inline-end: auto; font-size: clamp(1.3rem, 4vw, 1.75rem); font-weight: 600; }
.masthead em { color: var(--primary-text); font-weight: 400; }

.wide-dialog { width: min(100% - 2rem, 48rem); max-width: none; }
.wide-dialog > p { margin-bottom: 1rem; }

.choices { display: flex; flex-wrap: wrap; align-items: center; justify-content: space-between; gap: 0.7rem; }
.choices [role=tablist] { max-width: 100%; }

.desk { display: grid; grid-template-columns: minmax(0, 1fr) 18rem; gap: 1.5rem; align-items: start; padding: 0; margin: 0; }

/* Her own problem may be a long row of names, with no space to break at. */
.work { display: grid; grid-template-columns: minmax(0, 1fr); gap: 1rem; overflow-wrap: anywhere; }

.sheet {
  display: grid;
  grid-template-columns: minmax(0, 1fr);
  gap: 0.9rem;
  padding: clamp(1rem, 3vw, 1.6rem);
  border: 1px solid var(--rule);
  border-radius: 14px;
  background: var(--paper);
  box-shadow: 0 1px 3px rgb(60 40 10 / 6%);
}

.math { font-family: var(--font-math); font-variant-numeric: lining-nums; }
.sheet > header { display: flex; flex-wrap: wrap; align-items: start; justify-content: space-between; gap: 0.7rem; }
.sheet { --tone: var(--primary-text); }
.sheet.right { --tone: var(--right); }
.sheet.wrong { --tone: var(--wrong); }
.eyebrow { color: var(--muted-foreground); font-size: 0.85rem; }
.verdict { color: var(--tone); font-size: 1.45rem; }
.result { font-size: clamp(1.25rem, 4vw, 1.6rem); }

@media (max-width: 56rem) {
  .desk { grid-template-columns: minmax(0, 1fr); }
}

/* Each number has a color, which its string keeps from one end of a diagram to the other. */
.point-1 { --point: light-dark(#c8372d, #ff8a7a); }
.point-2 { --point: light-dark(#1f68c1, #79b4ff); }
.point-3 { --point: light-dark(#23803f, #6ed08a); }
.point-4 { --point: light-dark(#ad6400, #f5b34d); }
.point-5 { --point: light-dark(#8341c2, #c69cff); }
.point-6 { --point: light-dark(#00808a, #4fd3d9); }
.point-7 { --point: light-dark(#c22f86, #ff8cc8); }
.point-8 { --point: light-dark(#6d7700, #c6d152); }
.point-9 { --point: light-dark(#55607a, #b3bdd6); }

.bead {
  display: grid;
  place-items: center;
  width: 2rem;
  height: 2rem;
  min-height: 0;
  padding: 0;
  border: 2px solid var(--point, var(--rule));
  border-radius: 50%;
  background: var(--paper);
  color: var(--point, var(--muted-foreground));
  font: 600 1.1rem / 1 var(--font-math);
  font-variant-numeric: lining-nums;
  transition: background-color 0.2s, color 0.2s, scale 0.15s;
}

.bead.filled { background: var(--point); color: var(--paper); }
button.bead { cursor: pointer; }
button.bead:hover { scale: 1.12; }

@media (forced-colors: active) {
  .bead.filled { forced-color-adjust: none; --point: CanvasText; --paper: Canvas; }
}

figure { display: grid; grid-template-columns: minmax(0, 1fr); gap: 0.4rem; margin: 0; }
figcaption { min-height: 1.9rem; margin: 0; color: var(--muted-foreground); font-size: 0.875rem; text-align: center; }
.route { color: var(--foreground); font-size: 1.25rem; }

@media (max-width: 34rem) {
  .masthead h1 { width: 100%; }
  .masthead { column-gap: 0.3rem; }
  .masthead nav { margin-inline-end: auto; }
  .masthead nav button, .masthead > button { gap: 0.25rem; padding-inline: 0.45rem; font-size: 0.875rem; }
  .choices [role=tablist] { justify-content: space-between; gap: 0.5rem; width: 100%; }
  .choices [role=tab] { font-size: 0.875rem; }
}
