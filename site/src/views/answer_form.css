.answer:not([hidden]) { margin-top: 0.3rem; display: flex; flex-direction: row; flex-wrap: wrap; align-items: center; gap: 0.6rem; max-width: none; }
.answer .math { font-size: clamp(1.25rem, 4vw, 1.6rem); }
.answer input { flex: 1; width: 8rem; height: 3.1rem; }
.answer input:disabled { opacity: 1; }
.answer button { height: 3.1rem; padding-inline: 1.3rem; }

.advice { color: var(--wrong); font-weight: 500; }
.advice:empty { position: absolute; }

.writing { display: flex; flex-wrap: wrap; align-items: start; justify-content: space-between; gap: 0.6rem 1.5rem; }

@media (max-width: 34rem) {
  .answer { gap: 0.4rem; }
  .answer input, .answer button { padding-inline: 0.6rem; }
}
