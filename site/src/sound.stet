// The page's sounds, and the switch that turns them all off.
import storage
import ./score { Wave }
import ./speaker { Speaker }

live saved_mute = storage.slot("muted", false, on.outside_change: Speaker.hush())
pub live is_muted = @saved_mute.value

pub fn toggle_mute() {
  Speaker.hush()
  @saved_mute.set(not @is_muted)
}

pub fn hush() { Speaker.hush() }

pub fn play(waves: [Wave]) {
  if not @is_muted { Speaker.play(waves) }
}

pub fn scrape(time: Duration) {
  if not @is_muted { Speaker.scrape(F64(time.ms()) / 1000.0) }
}
