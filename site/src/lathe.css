.controls { display: flex; flex-wrap: wrap; justify-content: center; gap: 0.5rem }
.controls button { min-height: 2.75rem }
.controls .main { padding-inline: 1.75rem; font-size: 1rem; font-weight: 600 }
.controls .risky { border: 1px solid var(--flat); background: #3a1712; color: var(--flat) }

.console { outline: none }
.remarks { min-height: 4rem; margin-top: 0.9rem }

.remarks p {
  max-width: 31rem;
  margin: 0 auto;
  font: 1.15rem / 1.35 var(--font-heading);
  text-align: center;
  text-wrap: balance;
}

.overtaken { color: var(--flat) }

@media (max-width: 56rem) {
  .controls { gap: 0.35rem }
  .controls .main { padding-inline: 1rem }
}

/* Without their icons, the buttons fit on one line. */
@media (max-width: 23rem) {
  .controls :global(svg) { display: none }
}

/* On a phone, the controls stay on the screen while the notebook is scrolled into view. */
@media (max-width: 56rem) and (min-height: 32rem) {
  section { display: contents }

  .at-work {
    position: sticky;
    bottom: 0;
    z-index: 5;
    order: 1;
    display: flex;
    flex-direction: column-reverse;
    margin: 0 -0.75rem -0.75rem;
    padding: 0.5rem 0.75rem;
    border-top: 1px solid var(--seam);
    background: var(--night);
  }

  .at-work .remarks { min-height: 2.4rem; margin: 0 0 0.35rem }
  .at-work .remarks p { font-size: 0.95rem; line-height: 1.25 }
}
