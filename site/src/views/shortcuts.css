aside { font-size: 0.92rem; }
aside.sheet { padding: 1.2rem; }
h2 { font-size: 1.25rem; }
.muted { margin-top: 0.2rem; font-size: 0.85rem; }

ul { display: grid; gap: 0.65rem; margin: 0; padding: 0; list-style: none; }
li { display: flex; gap: 0.55rem; margin: 0; color: var(--muted-foreground); }
li > :global(svg) { flex: none; margin-top: 0.2em; color: var(--state); }
li div { display: grid; justify-items: start; }
li small { color: var(--state); }
.owing, .trap { --state: light-dark(#96560a, #f5b34d); }
.cleared { --state: var(--right); }
.owing .title, .cleared .title { color: var(--foreground); font-weight: 600; }

footer { display: flex; flex-wrap: wrap; justify-content: space-between; gap: 0.3rem; padding-top: 0.8rem; border-top: 1px solid var(--rule); }
footer:empty { display: none; }

.trap {
  display: flex;
  align-items: center;
  justify-content: space-between;
  gap: 1rem;
  padding: 0.5rem 0.9rem;
  border-radius: 8px;
  background: color-mix(in srgb, var(--state) 11%, transparent);
  color: var(--state);
  font-size: 0.92rem;
  font-weight: 500;
}

.pips { display: flex; gap: 0.3rem; }
.pips i { width: 0.8rem; height: 0.8rem; border: 2px solid; border-radius: 50%; transition: background-color 0.4s; }
.pips .earned { background: currentColor; }

@media (forced-colors: active) {
  .pips .earned { background: CanvasText; }
}
