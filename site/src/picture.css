.picture {
  display: block;
  width: 100%;
  max-height: max(19rem, 100dvh - 23rem);
  user-select: none;
}

.halo { fill: none; stroke: var(--tone); stroke-width: 1.6; opacity: 0.42 }
.halo.struck { animation: ring-out 4s cubic-bezier(0.1, 0.5, 0.3, 1) }

.loops { fill: none; stroke: #b98238; stroke-width: 12; stroke-linecap: round }

.section {
  fill: url(#sliced);
  stroke: #ffe0a6;
  stroke-width: 1;
  stroke-linejoin: round;
  pointer-events: none;
}

.band { cursor: pointer; outline: none }
.band path { fill: url(#rough); stroke: #120c06; stroke-width: 1.5 }

.band text {
  fill: var(--chalk);
  font: 600 20px var(--font-sans);
  text-anchor: middle;
  dominant-baseline: central;
}

.band.shaved path { fill: url(#shaved) }
.band.shaved text { fill: #2b1a06 }
.band:hover, .band:focus-visible { filter: brightness(1.3) }
.band:focus-visible text { text-decoration: underline }
.highlight { fill: #fff2d01f; stroke: #fff6e0; stroke-width: 3; pointer-events: none }

.cutter { pointer-events: none; transition: translate 0.25s }
.cutter rect { transition: height 0.25s }

.shaving {
  fill: none;
  stroke: #ffe9b3;
  stroke-width: 2;
  opacity: 0;
  animation: fly 0.25s ease-out infinite;
}

.mallet { transform-origin: -239px 256px; rotate: -4deg }
.mallet.struck { animation: rebound 0.6s ease-out }

.whole { transform-origin: 0 -240px }
.whole.sour { filter: saturate(0.35) }
.whole.struck { animation: swing 3.5s ease-in-out }
.moldings { fill: none; stroke: #3d260c99; stroke-width: 3 }
.inscription { fill: #2b1a06; font: 22px var(--font-heading); text-anchor: middle }
.inscription.title { font-size: 44px; font-variant: small-caps }

@keyframes swing {
  14% { rotate: 9deg }
  38% { rotate: -6deg }
  60% { rotate: 3deg }
  81% { rotate: -1deg }
}

@keyframes ring-out { from { opacity: 1; stroke-width: 4; rotate: -24deg; scale: 0.93 } }
@keyframes fly { from { opacity: 1 } to { opacity: 0.2; translate: -80px 0 } }
@keyframes rebound { from { rotate: 14deg } 45% { rotate: -12deg } }
