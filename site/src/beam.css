.beam :global([role=tablist]) {
  display: flex;
  gap: 0;
  margin: 0;
  border: 0;
  border-top: 6px solid #5b4026;
  border-radius: 3px;
  box-shadow: none;
  overflow: visible;
}

.beam :global([role=tab]) {
  position: relative;
  display: flex;
  flex: 1;
  flex-direction: column;
  align-items: center;
  justify-content: start;
  gap: 0;
  width: 4.25rem;
  height: 5.25rem;
  margin: 0;
  padding: 0 0 0.25rem;
  border: 0;
  border-radius: 0 0 0.5rem 0.5rem;
  color: var(--ash);
  box-shadow: none;
}

.beam :global([role=tab][aria-selected=true]) { color: var(--chalk); background: #f0c2741f }

svg { flex: none; height: auto; fill: #7a5f3d; transform-origin: top }
.bright { fill: var(--brass) }

.stars {
  position: absolute;
  bottom: 1.2rem;
  color: var(--brass);
  font-size: 0.7rem;
  line-height: 1;
}

.name { margin-top: auto; font-size: 0.8rem; line-height: 1.2 }
.rung { animation: swing 1.6s ease-out }
.chime { min-width: 9.25rem }

@keyframes swing {
  from { fill: #fff3d6 }
  15% { rotate: 22deg }
  42% { rotate: -13deg }
  70% { rotate: 6deg }
}

@media (max-width: 56rem) {
  .beam { order: 1; width: 100% }
}
