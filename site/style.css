@import "stet/look";

@palette { color: #e3a84e; gray: warm }

:root {
  color-scheme: dark;
  --font-heading: "Iowan Old Style", "Palatino Linotype", Palatino, Georgia, "Liberation Serif", serif;
  --night: #14100d;
  --bench: #1e1814;
  --seam: #3a3027;
  --chalk: #f3e9d8;
  --ash: #b3a48f;
  --brass: #f0c274;
  --sweet: #8fdca4;
  --flat: #ff8f7d;
  --graphite: #c3d0dc;
}

body {
  min-height: 100dvh;
  color: var(--chalk);
  background: radial-gradient(60rem 44rem at 26% 24rem, #33220f, transparent 70%) no-repeat var(--night);
}

h2 { margin: 0; color: var(--chalk); font: 500 1.35rem / 1.1 var(--font-heading) }
dialog h2 { margin-bottom: 1.25rem }

/* A tone has one color, wherever it's shown. */
.tone-hum { --tone: #b9a2ff }
.tone-prime { --tone: #72b9ff }
.tone-tierce { --tone: #5fd9cb }
.tone-quint { --tone: #ecd968 }
.tone-nominal { --tone: #ff9fc8 }

button.primary:not(:disabled) { background: var(--brass); color: #241705 }
button.primary:not(:disabled):hover { background: #ffd994 }

@media (prefers-reduced-motion: reduce) {
  * { animation: none !important; transition: none !important }
}
