.keypad { display: flex; flex-wrap: wrap; gap: 0.4rem 1rem; }
.keypad div { display: flex; flex-wrap: wrap; gap: 0.4rem; }

button { width: 2.6rem; height: 2.6rem; padding: 0; font-size: 1.25rem; touch-action: manipulation; }

/* Other buttons shrink as they're pressed, but a key keeps its edges for her next tap. */
button:active { scale: none; }

.number-key { background: color-mix(in srgb, var(--point) 10%, transparent); color: var(--point); font-weight: 600; }
.number-key:hover { background: color-mix(in srgb, var(--point) 20%, transparent); }

@media (max-width: 34rem) {
  .keypad { display: grid; grid-template-columns: repeat(auto-fill, minmax(2.6rem, 1fr)); gap: 0.4rem; width: 100%; }
  .keypad div { display: contents; }
  button { width: auto; }
}
