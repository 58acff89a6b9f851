// The bell on the lathe, sliced in half to show its rings, with a halo for each tone.
import ./bell { Bell }
import ./casting { Depth, Ring, ring_count }
import ./foundry
import ./shapes
import ./tones { Tone }

pub view Picture(bell: Bell) {
  <svg id="picture" class="picture" viewBox="-310 -300 620 600" role="group" aria-label="The bell">
    <Metals/>
    for tone in Tone.all {
      <Halo tone={tone} cents={bell.cents(tone)}/>
    }
    if bell.is_hung {
      <WholeBell bell={bell}/>
    } else {
      <Cutaway bell={bell}/>
      <Mallet/>
    }
  </svg>
}

view WholeBell(bell: Bell) {
  <g
    class="whole"
    class.sour={not bell.is_sweet()}
    class.struck={foundry.strikes > 0}
    key={foundry.strikes}
  >
    <Loops/>
    <circle cy="186" r="24" fill="#4a4038"/>
    <path d={shapes.silhouette()} fill="url(#shaved)"/>
    <path class="moldings" d={shapes.moldings()}/>
    <text class="inscription title" y="-14">{bell.mold.label}</text>
    <text class="inscription" y="22">
      "{bell.mold.note} · {bell.cut_count().with_noun("cut", "cuts")}"
    </text>
  </g>
  <rect x="-120" y="-256" width="240" height="30" rx="5" fill="#5b4026"/>
}

view Loops() {
  <g class="loops">
    <path d="M -22 -200 C -34 -252 34 -252 22 -200"/>
    <path d="M -54 -196 C -66 -236 -28 -242 -18 -226 M 54 -196 C 66 -236 28 -242 18 -226"/>
  </g>
}

view Mallet() {
  <g class="mallet" class.struck={foundry.strikes > 0} key={foundry.strikes}>
    <rect x="-243" y="140" width="8" height="116" rx="4" fill="#7a5634"/>
    <rect x="-263" y="126" width="48" height="27" rx="7" fill="#c9b596"/>
  </g>
}

view Halo(tone: Tone, cents: Int) {
  // Higher tones have shorter waves, and lie further out.
  live outline = shapes.halo(226.0 + 15.0 * F64(Int(tone)), 13 + 5 * Int(tone), cents)

  <path
    class="halo tone-{tone.name}"
    class.struck={foundry.strikes > 0}
    key={foundry.strikes}
    d={@outline}
  />
}

view Cutaway(bell: Bell) {
  <Loops/>
  <rect x="-82" y="-184" width="164" height="40" rx="16" fill="#1f150b"/>
  for ring in 0..ring_count {
    <Band ring={ring} depth={bell.depths[ring]}/>
  }
  <path class="highlight" d={shapes.band(foundry.chosen_ring, bell.depths[foundry.chosen_ring])}/>
  <path class="section" d={shapes.section(bell.depths)}/>
  <Cutter ring={foundry.chosen_ring} depth={bell.depths[foundry.chosen_ring]}/>
}

view Band(ring: Ring, depth: Depth) {
  <g
    class="band"
    class.shaved={depth > 0}
    role="button"
    tabindex="0"
    aria-label="Choose ring {ring + 1}"
    aria-pressed={ring == foundry.chosen_ring}
    on.click={foundry.choose_ring(ring)}
    on.keydown.enter={foundry.choose_ring(ring)}
    on.keydown.space.prevent={foundry.choose_ring(ring)}
  >
    <path d={shapes.band(ring, depth)}/>
    <text y={shapes.band_middle(ring)}>"{ring + 1}"</text>
  </g>
}

view Cutter(ring: Ring, depth: Depth) {
  y = shapes.ring_middle(ring)

  <g class="cutter" style.translate="{shapes.inner_radius(y, depth)}px {y}px">
    <rect x="-50" y="-9" width="13" height={270.0 - y} rx="3" fill="url(#steel)"/>
    <rect x="-55" y="-9" width="38" height="18" rx="3" fill="#77828c"/>
    <path d="M -17 -6 L 0 -4 L -17 7 Z" fill="#eef4f8"/>
    <circle cx="-43.5" r="3.5" fill="#333a40"/>
    if foundry.cut.running_for(ring) {
      for i in 0..12 {
        <g transform="rotate({i * 11 - 88})">
          <path class="shaving" style.animation-delay="{i * 67 % 200}ms" d="M 0 0 q -7 -7 -15 -1"/>
        </g>
      }
    }
  </g>
}

view Metals() {
  <defs>
    <Sheen id="rough" edge="#1d140b" middle="#43301b" shine="#5d4527"/>
    <Sheen id="shaved" edge="#3d260c" middle="#a5732f" shine="#ecc783"/>
    <linearGradient id="sliced" x2="0.4" y2="1">
      <stop offset="0" stop-color="#e6b56a"/>
      <stop offset="1" stop-color="#b06f2a"/>
    </linearGradient>
    <linearGradient id="steel" x2="0" y2="1">
      <stop offset="0.7" stop-color="#59636c"/>
      <stop offset="1" stop-color="#59636c" stop-opacity="0"/>
    </linearGradient>
  </defs>
}

// Light falling across a curved surface.
view Sheen(id: Literal, edge: Literal, middle: Literal, shine: Literal) {
  <linearGradient id={id}>
    <stop offset="0" stop-color={edge}/>
    <stop offset="0.22" stop-color={middle}/>
    <stop offset="0.44" stop-color={shine}/>
    <stop offset="0.7" stop-color={middle}/>
    <stop offset="1" stop-color={edge}/>
  </linearGradient>
}
