.writing { display: flex; flex-wrap: wrap; align-items: start; align-content: start; gap: 0.6rem 1.5rem; }
.keys { flex: auto; }
.writing:has(.draft) { padding-top: 0.9rem; }

/* It wraps to the keypad's column, and doesn't push the rings aside. */
.advice { contain: inline-size; margin-top: 0.9rem; color: var(--wrong); font-weight: 500; }
.advice:empty { position: absolute; }

/* The field sticks to the top of the screen, so what's scrolled to has to clear it. */
.keys, .advice, .keys :global(button) { scroll-margin: 4.5rem 0 0.5rem; }

@media (max-width: 34rem) {
  .keys { width: 100%; }
}
