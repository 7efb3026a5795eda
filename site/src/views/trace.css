section, header, .choice { scroll-margin: 1rem; }
section:focus-visible { outline: none; }

.filled { scroll-margin-inline: 6rem; }
.choice { --point: var(--primary-text); box-shadow: 0 0 0 3px color-mix(in srgb, var(--point) 14%, transparent); }
.missed { --point: var(--wrong); text-decoration: line-through; }
.expected { --point: var(--wrong); border-style: dashed; }

/* Its height is steady, so that the beads don't move under the pointer from one step to the next. */
.coach { display: grid; align-content: start; gap: 0.15rem; min-height: 6rem; padding-top: 0.9rem; border-top: 1px solid var(--rule); text-align: center; }
.hers { font-size: 1.45rem; line-height: 1.2; }
.legend { display: block; }
.step, .conclusion { font-size: 1.25rem; text-wrap: balance; }
.step span { display: inline-block; }
.onward { font-size: 1.25rem; }
.hint { color: var(--wrong); }
.coach .muted, .hint { font-size: 0.9rem; }

footer { display: flex; flex-wrap: wrap; align-items: center; justify-content: center; gap: 0.6rem; }
