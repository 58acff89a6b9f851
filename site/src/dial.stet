// How a pitch is shown on a gauge.
import ./bell { Bell }
import ./tones { Tone }

const flattest = -30

pub fn signed(cents: Int) -> Text {
  if cents > 0 { "+{cents}" } else if cents < 0 { "−{cents.abs()}" } else { "0" }
}

// The scale is widest near the true pitch, where a few cents decide the game.
fn stretched(cents: Int) -> F64 { (F64(cents) / 40.0).asinh() }

// How far up a gauge a pitch is, as a percentage. The top is the bell's sharpest tone as it was
// cast.
pub fn height(bell: Bell, cents: Int) -> Int {
  sharpest = Tone.all.map(tone => bell.fresh_cents(tone)).max() else panic("a bell has tones")
  share = (stretched(cents) - stretched(flattest)) / (stretched(sharpest) - stretched(flattest))
  (share * 100.0).round().to_int_clamped(0, 100)
}
