.welcome { display: grid; grid-template-columns: 1.2fr 1fr; align-items: center; gap: 2rem; min-height: 100dvh; padding-inline-end: 2rem }

/* The stripes are the folds of a stage curtain. */
.poster {
  align-self: stretch;
  display: grid;
  align-content: center;
  gap: 1.5rem;
  padding: clamp(1.5rem, 6vw, 5.5rem);
  color: #fff1f4;
  background:
    linear-gradient(#0000, #1d0410b0),
    repeating-linear-gradient(90deg, #5c0f2e 0, #7d1740 3rem, #5c0f2e 6rem);
}

.poster :global(.tutu) { width: 5.5rem; height: 5.5rem; color: #ffc9d8 }
h1 { font-size: clamp(2rem, 4.6vw, 3.75rem); line-height: 1.05; color: inherit }
p { max-width: 32rem; font-size: 1.15rem }
ol { display: grid; gap: .5rem; margin: 0; padding-inline-start: 1.25rem; color: #ffd9e3 }

@media (width < 48rem) {
  .welcome { grid-template-columns: 1fr; align-content: start; padding: 0 0 2rem }
  .poster { gap: .75rem }
  .poster :global(.tutu) { width: 3.5rem; height: 3.5rem }
  p { font-size: 1rem }
  ol { display: none }
}
