// What a bell's plan would do to its chord.
import ./bell { Bell }
import ./tones { Tone }

// The first of these that applies.
pub type Outcome = flat(List<Tone>) | sharp(List<Tone>) | dead_true | sweet

pub fn outcome(bell: Bell) -> Outcome {
  spec limit = bell.mold.tolerance
  claim match result {
    :flat(tones) => not tones.is_empty()
      and every tone: Tone { tones.has(tone) == (bell.planned_cents(tone) < -limit) }
    :sharp(tones) => not tones.is_empty()
      and (every tone: Tone { tones.has(tone) == (bell.planned_cents(tone) > limit) })
      and (every tone: Tone { bell.planned_cents(tone) >= -limit })
    :dead_true => every tone: Tone { bell.planned_cents(tone) == 0 }
    :sweet => (every tone: Tone { -limit <= bell.planned_cents(tone) <= limit })
      and (any tone: Tone { bell.planned_cents(tone) != 0 })
  }

  flat = Tone.all.filter(tone => bell.planned_tuning(tone) == :flat)
  if not flat.is_empty() { return :flat(flat) }

  sharp = Tone.all.filter(tone => bell.planned_tuning(tone) == :sharp)
  if not sharp.is_empty() { return :sharp(sharp) }
  if Tone.all.all(tone => bell.planned_cents(tone) == 0) { :dead_true } else { :sweet }
}
