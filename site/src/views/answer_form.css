.answer { margin-top: 0.3rem; display: flex; flex-direction: row; flex-wrap: wrap; align-items: center; gap: 0.6rem; max-width: none; }

/* It stays on the screen for as long as any key does. writing_area.css leaves room for it. */
.answer { position: sticky; top: 0; z-index: 1; background: var(--paper); }

/* This has to reach the caret's ruler too. */
.answer :global(.math) { font-size: clamp(1.25rem, 4vw, 1.6rem); }
.answer input { flex: 1; width: 8rem; height: 3.1rem; scroll-margin: 0.5rem; }
.answer input:disabled { opacity: 1; }
.answer button { height: 3.1rem; padding-inline: 1.3rem; }

/* Without the focus, it would end in an ellipsis, which hides the rest however far it's scrolled. */
.answer input { text-overflow: clip; }

@media (max-width: 34rem) {
  .answer { gap: 0.4rem; }
  .answer input, .answer button { padding-inline: 0.6rem; }
}
