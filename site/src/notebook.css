/* The lines close up in a short window, so that the whole desk is in view. */
.notebook { --line: clamp(1.6rem, 5dvh - 0.55rem, 2.3rem) }

hgroup {
  display: flex;
  flex-wrap: wrap;
  align-items: baseline;
  justify-content: space-between;
  gap: 0 1rem;
  margin-top: 0.4rem;
  padding-top: 0.5rem;
  border-top: 1px solid var(--seam);
}

hgroup p { margin: 0; color: var(--ash); font-size: 0.78rem }

/* The columns line up under the gauges. */
.pages { overflow: visible; border: 0; background: none }
.pages :global(table) { width: 100%; min-width: 0; table-layout: fixed }

.pages :global(:is(th, td)) {
  position: static;
  height: var(--line);
  padding: 0;
  border-color: #2a221b;
  background: none;
  box-shadow: none;
  text-align: center;
}

.pages :global(th) { height: 1.6rem; color: var(--ash); font-size: 0.75rem }
.pages :global(th:first-child) { width: var(--margin); padding-left: 0.3rem; text-align: left }
.pages :global(tr) { height: auto; background: none; box-shadow: none }
.pages :global(tr:has(.ring[aria-pressed=true])) { background: #f0c2741f }

/* On a phone the margin is too narrow for both, so the pencil goes under the ring's number. */
.margin { display: flex; flex-wrap: wrap; align-items: center }

.ring {
  flex: 1 0 4.5rem;
  display: flex;
  align-items: center;
  justify-content: start;
  gap: 0.4rem;
  height: calc(var(--line) - 2px);
  min-height: 0;
  padding-left: 0.3rem;
  color: var(--ash);
  font-size: 0.8rem;
  white-space: nowrap;
}

.ring b {
  flex: none;
  width: 1.4rem;
  border-radius: 50%;
  background: var(--seam);
  color: var(--chalk);
  line-height: 1.4rem;
  text-align: center;
}

.ring[aria-pressed=true] b { background: var(--brass); color: #241705 }

.pencil { display: flex; align-items: center; width: 4.9rem; color: var(--graphite) }

.pencil button {
  display: grid;
  flex: 1;
  place-items: center;
  height: calc(var(--line) - 4px);
  min-height: 0;
  margin-block: 1px;
  border-radius: 0.3rem;
}

.pencil button:enabled { background: #c3d0dc14 }
.pencil button:enabled:hover { background: #c3d0dc33 }
.pencil button:disabled { opacity: 0.25 }
.pencilled { width: 1.2rem; font-style: italic; font-weight: 700 }
.pencilled.blank { color: #8d7f6c; font-weight: 400 }

.figure {
  display: inline-block;
  width: min(3rem, 100% - 4px);
  min-height: 0;
  border: 2px solid transparent;
  border-radius: 52% 44% 55% 46%;
  color: var(--tone);
  font-variant-numeric: tabular-nums;
  line-height: calc(var(--line) - 7px);
  text-align: center;
}

.figure:disabled { opacity: 1 }
.figure.governor { background: color-mix(in srgb, var(--tone) 20%, transparent) }
.figure.unmoved { color: #8d7f6c }
.figure:where(:enabled:hover) { border-color: #6b5a48 }
.figure[aria-pressed=true] { border-color: var(--tone); font-weight: 700 }

.guesses {
  display: grid;
  grid-template-columns: var(--margin) repeat(5, minmax(0, 1fr));
  place-items: center;
  padding-top: 0.5rem;
}

.guesses > span { justify-self: start; padding-left: 0.3rem; font-size: 0.8rem; line-height: 1.1 }

.guesses select {
  width: min(3.75rem, 94%);
  min-width: 0;
  padding-inline: 0.6rem 1.2rem;
  color: var(--tone);
  font-weight: 600;
}

.answer {
  align-content: center;
  min-height: 2rem;
  padding-inline: 2px;
  color: var(--flat);
  font-size: 0.85rem;
  line-height: 1.15;
  text-align: center;
}

.answer.right { color: var(--sweet) }

/* Each ring and its pencil have a line of their own, above the ring's five figures. */
@media (max-width: 24rem) {
  hgroup { padding-inline: 0.3rem }
  .pages { margin-inline: 0; padding-inline: 0 }
  .pages :global(:is(table, thead, tbody)) { display: block }
  .pages :global(tr), .guesses { display: grid; grid-template-columns: repeat(5, minmax(0, 1fr)) }
  .pages :global(:is(th, td)) { height: auto; padding-bottom: 0.2rem }
  .pages :global(:is(th, td):first-child), .guesses > span { grid-column: 1 / -1; width: auto }
  .pages :global(td:first-child) { border: 0 }
  .pages :global(th:first-child) { order: 1 }
  .pages :global(th:not(:first-child)) { border: 0 }
  .guesses { row-gap: 0.3rem }

  /* This moves the list's arrow nearer its edge. */
  .guesses select {
    padding-inline: 0.5rem 1rem;
    background-position: calc(100% - 9.5px) 50%, calc(100% - 5px) 50%;
  }
}
