.gauges { display: grid; grid-template-columns: var(--margin) repeat(5, minmax(0, 1fr)) }

.legend {
  display: flex;
  flex-direction: column;
  padding-bottom: 4.75rem;
  color: var(--ash);
  font-size: 0.78rem;
}

.legend p { margin: 0 }
.legend ul { margin: auto 0 0; padding: 0; list-style: none }
.legend li { margin: 0; white-space: nowrap }

.legend li::before {
  content: "";
  display: inline-block;
  width: 1rem;
  margin-right: 0.4rem;
  vertical-align: middle;
}

.now::before { border-top: 3px solid var(--chalk) }
.next::before { border-top: 2px dotted var(--chalk) }
.goal::before { height: 0.6rem; background: #8fdca455 }

.gauge {
  container-type: inline-size;
  display: grid;
  grid-template-columns: 100%;
  justify-items: center;
  font-variant-numeric: tabular-nums;
  line-height: 1.2;
}

.tone {
  display: flex;
  align-items: center;
  gap: 0.25rem;
  min-height: 1.5rem;
  color: var(--tone);
  font-size: 0.875rem;
  font-weight: 600;
}

.cents { font-size: 1.3rem }
.tuning, .moved { min-height: 0.95rem; color: var(--ash); font-size: 0.78rem }
.moved { color: var(--tone) }
.is-sweet :is(.cents, .tuning, .reading) { color: var(--sweet) }
.is-flat :is(.cents, .tuning, .reading) { color: var(--flat) }

.track {
  position: relative;
  width: 1.5rem;
  height: clamp(5.5rem, 55dvh - 20.75rem, 15rem);
  margin: 0.5rem 0;
  border-radius: 0.3rem;
  background: #0d0a08;
}

.track > div { position: absolute; inset-inline: 0; transition: bottom 0.7s ease-in-out, top 0.2s }
.target { background: #8fdca440; border-block: 1px solid #8fdca488 }
.trail { background: linear-gradient(transparent, var(--tone)); opacity: 0.55 }

.needle {
  height: 4px;
  margin: -2px -5px;
  border-radius: 2px;
  background: var(--tone);
  box-shadow: 0 0 10px var(--tone);
}

.forecast { margin-bottom: -1px; border-top: 2px dotted }

.forecast small {
  position: absolute;
  top: -0.55rem;
  left: calc(100% + 6px);
  color: inherit;
  font-size: 0.72rem;
}

/* The plan's sign is a pencil's point, on the track and again beside its figure. */
.plan-mark, .planned { color: var(--graphite) }
.would-be-sweet { color: var(--sweet) }
.would-be-flat { color: var(--flat) }

.plan-mark::before, .planned::before, .legend .whole-plan::before {
  content: "";
  display: inline-block;
  width: 0.55rem;
  height: 0.65rem;
  background: currentColor;
  clip-path: polygon(0 0, 100% 50%, 0 100%);
}

.legend .whole-plan::before { margin-inline: 0.25rem 0.6rem; color: var(--graphite) }
.plan-mark { border-top: 1px solid }
.plan-mark::before { position: absolute; top: -0.36rem; left: -0.2rem }
.planned::before { margin-right: 0.2rem }
.planned { font-size: 0.95rem; font-style: italic; white-space: nowrap }

/* This keeps its room when it's empty, so that the notebook doesn't move under the pencil. */
.plan-line { position: relative; height: 1.25rem; line-height: 1.25rem }

.too-far { color: var(--flat); font-weight: 700 }

.readout {
  display: none;
  grid-template-columns: repeat(5, minmax(0, 1fr));
  gap: 0;
  width: min(24rem, 100%);
  margin: 0 auto 0.35rem;
  font-variant-numeric: tabular-nums;
  line-height: 1.15;
  text-align: center;
}

.readout dt { color: var(--tone); font-size: 0.72rem }
.readout dd { margin: 0 }
.reading { font-size: 1.1rem; font-weight: 700 }
.readout .planned { font-size: 0.95rem }

@media (max-width: 76rem) {
  .tone :global(svg) { display: none }
}

@media (max-width: 68rem) {
  .track { width: 1rem }
}

@media (max-width: 56rem) {
  .readout { display: grid }
  .tone, .planned { font-size: 0.8rem }
  .track { height: 6.5rem }
}

/* In a narrow column, the next cut's figure goes on its own track, and not beside the next one. */
@container (max-width: 4.5rem) {
  .tone { font-size: 0.8rem }
  .track { width: 2rem; margin-bottom: 0.9rem }

  .forecast small {
    z-index: 1;
    top: 0;
    left: 50%;
    translate: -50%;
    border-radius: 0.2rem;
    background: #0d0a08;
    line-height: 1.15;
  }
}

@media (max-width: 24rem) {
  .gauges { grid-template-columns: repeat(5, minmax(0, 1fr)) }
  .legend { grid-column: 1 / -1; padding: 0 0.3rem 0.5rem }
  .legend, .legend ul { display: flex; flex-flow: wrap; align-items: baseline; gap: 0 0.75rem }
  .tone { font-size: 0.75rem }
  .cents { letter-spacing: -0.04em }
  .readout { width: auto; margin-inline: -0.5rem }
  .planned::before { width: 0.35rem; margin-right: 0.1rem }
}
