// The page's state, and the things that the player can do to it.
import ./bell { Bell }
import ./casting { Ring }
import ./molds { Mold }

const cutting_time = 450ms

pub var bell = Bell(:wren, Mold.wren.cast(Random.below(1 << 40)))
pub var chosen_ring: Ring = 0

// The picture starts its animation again whenever this goes up.
pub var strikes = 0

pub fn choose_ring(ring: Ring) { @chosen_ring = ring }

pub fn strike() { @strikes += 1 }

// Cuts a ring, and strikes the bell when the lathe stops. A double click takes only one cut.
pub action cut(ring: Ring) {
  skip if running for ring

  if not @bell.cut(ring) { return }
  await sleep(cutting_time)
  strike()
}
