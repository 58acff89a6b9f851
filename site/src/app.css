.foundry {
  max-width: 80rem;
  margin: 0 auto;
  padding: 1rem 2rem 1.25rem;
  color: inherit;
  background: none;
}

header {
  display: flex;
  flex-wrap: wrap;
  align-items: center;
  justify-content: space-between;
  gap: 0.75rem 1.5rem;
  margin-bottom: 1rem;
}

h1 { margin: 0; color: var(--brass); font-size: 2rem; font-weight: 500; line-height: 1.15 }
hgroup { flex: 1 1 17rem }
.tools { display: flex; gap: 0.25rem }
hgroup p { margin: 0; color: var(--ash) }
.looking { margin-top: 30vh; color: var(--ash); text-align: center }

/* The notice has room of its own above the header, and stays in sight as the page scrolls. */
.unchecked {
  position: sticky;
  top: 0;
  z-index: 6;
  display: flex;
  flex-wrap: wrap;
  align-items: center;
  justify-content: end;
  gap: 0 0.75rem;
  margin-bottom: 0.15rem;
  padding: 0.1rem 0.1rem 0.1rem 0.6rem;
  border: 1px solid var(--flat);
  border-radius: 0.5rem;
  background: #3a1712;
}

.unchecked p { flex: 1 1 12rem; margin: 0; font-size: 0.875rem; line-height: 1.25 }

/* This keeps the focus clear of the notice. */
:global(html):has(.unchecked) { scroll-padding-top: 8rem }

.bench {
  display: grid;
  grid-template-columns: minmax(0, 1fr) minmax(30rem, 1fr);
  gap: 0 2.5rem;
  align-items: start;
}

/* The plan goes under the lathe, and the desk stands beside them both. */
.bench > :global(.desk) { grid-area: 1 / 2 / span 2 }
.bench > :global(.plan) { align-self: end; margin-top: 0.5rem }

@media (max-height: 50rem) {
  .foundry { padding-block: 0.4rem }
  header { margin-bottom: 0.4rem }
}

@media (max-width: 68rem) {
  .foundry { padding-inline: 1rem }
  header, .bench { column-gap: 1rem }
}

@media (max-width: 56rem) {
  .foundry { padding: 0.75rem }
  header { justify-content: center; gap: 0.5rem; margin-bottom: 0.5rem }
  hgroup { flex-basis: 100%; text-align: center }
  h1 { font-size: 1.6rem }
  .tools { flex-wrap: wrap; justify-content: center }
  .bench { grid-template-columns: minmax(0, 1fr); row-gap: 1rem }
  .bench > :global(.desk) { grid-area: auto }
  .bench > :global(.plan) { margin-top: 0 }

  /* This keeps the focus clear of the console, which sticks to the bottom of the window. */
  .bench :global(:is(.desk, .picture, .plan) *) { scroll-margin-bottom: 19rem }
}
