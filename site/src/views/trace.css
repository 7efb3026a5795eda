section:focus-visible { outline: none; }
.setup { padding-top: 0.9rem; border-top: 1px solid var(--rule); }

.choice { --point: var(--primary-text); box-shadow: 0 0 0 3px color-mix(in srgb, var(--point) 14%, transparent); }
.missed { --point: var(--wrong); text-decoration: line-through; }
.expected { --point: var(--wrong); border-style: dashed; }

.coach { display: grid; gap: 0.15rem; text-align: center; }
.step, .conclusion { font-size: 1.25rem; text-wrap: balance; }
.hint { color: var(--wrong); }
.coach .muted, .hint { font-size: 0.9rem; }

footer { display: flex; flex-wrap: wrap; justify-content: center; gap: 0.6rem; }
