// The tower's five bells in a row, as tabs that choose which one to work on.
import icons { Icon }
import widgets/tabs
import ./bell { Bell }
import ./chime
import ./foundry
import ./molds { Mold }
import ./save
import ./shapes
import ./verdict { judge }

pub view Beam() {
  <div class="beam">
    <tabs.Tabs
      id="bells"
      aria-label="The tower's bells"
      items={Mold.all}
      selected={foundry.bell.mold}
      on.select={foundry.choose_bell(value)}
    >
      view label(mold) { <SmallBell bell={save.tower.bell(mold)}/> }
    </tabs.Tabs>
  </div>
}

view SmallBell(bell: Bell) {
  <svg
    key={chime.strokes.get(bell.mold) else 0}
    class.rung={chime.strokes.has(bell.mold)}
    class.bright={bell.is_hung and bell.is_sweet()}
    viewBox="-215 -270 430 465"
    width={28 + 4 * Int(bell.mold)}
    aria-hidden="true"
  >
    <rect x="-24" y="-270" width="48" height="80"/>
    <path d={shapes.silhouette()}/>
  </svg>
  <span class="name">{bell.mold.label}</span>
  if judge(bell)?.stars() is some(stars) {
    <span class="stars" role="img" aria-label="{stars} of 3 stars">
      "{"★".repeat(stars)}{"☆".repeat(3 - stars)}"
    </span>
  }
}

pub view ChimeButton() {
  <button class="chime" on.click={chime.toggle()}>
    <Icon name={icons.bell_ring}/>
    if chime.ring.running { "Stop the chime" } else { "Ring the chime" }
  </button>
}
