.answer { margin-top: 0.3rem; display: flex; flex-direction: row; flex-wrap: wrap; align-items: center; gap: 0.6rem; max-width: none; }

/* It stays on the screen for as long as any key does, so what's scrolled to has to clear it. */
.answer { position: sticky; top: 0; z-index: 1; background: var(--paper); }
.keys, .advice, .keys :global(button) { scroll-margin: 4.5rem 0 0.5rem; }

.answer .math { font-size: clamp(1.25rem, 4vw, 1.6rem); }
.answer input { flex: 1; width: 8rem; height: 3.1rem; scroll-margin: 0.5rem; }
.answer input:disabled { opacity: 1; }
.answer button { height: 3.1rem; padding-inline: 1.3rem; }

/* Without the focus, it would end in an ellipsis, which hides the rest however far it's scrolled. */
.answer input { text-overflow: clip; }

.ruler { position: absolute; width: 0; overflow: hidden; visibility: hidden; white-space: pre; }

.writing { display: flex; flex-wrap: wrap; align-items: start; align-content: start; gap: 0.6rem 1.5rem; }
.keys { flex: auto; }
.writing:has(.draft) { padding-top: 0.9rem; }

/* It wraps to the keypad's column, and doesn't push the rings aside. */
.advice { contain: inline-size; margin-top: 0.9rem; color: var(--wrong); font-weight: 500; }
.advice:empty { position: absolute; }

@media (max-width: 34rem) {
  .answer { gap: 0.4rem; }
  .keys { width: 100%; }
  .answer input, .answer button { padding-inline: 0.6rem; }
}
