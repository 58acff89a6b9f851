// The Westminster chime, rung on the tower's five bells just as the player has left them.
import ./molds { Mold }
import ./save
import ./score
import ./sound

const beat = 650ms

const phrases: [[Mold; 4]; 4] = [
  [:curlew, :wren, :robin, :heron],
  [:curlew, :robin, :wren, :curlew],
  [:wren, :curlew, :robin, :heron],
  [:heron, :robin, :wren, :curlew],
]

const hour = 3

// How often each bell has been rung. Its picture swings whenever that goes up.
pub var strokes = Map<Mold, Int>()

fn ring_bell(mold: Mold) {
  @strokes.get_or_insert(mold, 0) += 1
  sound.play(score.struck(save.tower.bell(mold)))
}

pub action ring() {
  skip if running

  for phrase in phrases {
    for mold in phrase {
      ring_bell(mold)
      await sleep(beat)
    }

    await sleep(beat * 2)
  }

  for _ in 0..hour {
    await sleep(beat)
    ring_bell(:bittern)
    await sleep(beat * 3)
  }
}

// Stops the chime, and damps every bell.
pub fn silence() {
  ring.stop()
  sound.hush()
}

pub fn toggle() {
  was_ringing = ring.running
  silence()
  if not was_ringing { ring() }
}
