// What a bell sounds like, as a list of sine waves that die away.
import ./bell { Bell }
import ./molds { Mold }
import ./tones { Tone }

pub data Wave { hertz: F64, gain: F64, seconds: F64 }

table loudness(tone: Tone) -> F64 {
  :hum     => 0.075
  :prime   => 0.07
  :tierce  => 0.07
  :quint   => 0.04
  :nominal => 0.095
}

// In a bell the high tones fade first, and leave the hum.
table lasting(tone: Tone) -> F64 {
  :hum     => 9.0
  :prime   => 7.0
  :tierce  => 6.0
  :quint   => 5.0
  :nominal => 4.5
}

// The brief clang of metal on metal, as multiples of the nominal.
const clang_ratios = [1.26, 1.5, 2.07, 2.71, 3.39, 4.12]

const twin_gain = 0.6

fn pitch(mold: Mold, tone: Tone, cents: Int) -> F64 {
  mold.hertz * tone.ratio * (F64(cents) / 1200.0).exp2()
}

// A tone sounds with a quieter twin at its true pitch. The two throb against each other, faster the
// further apart they are, so that even an untrained ear can hear a tone come into tune.
fn with_twin(mold: Mold, tone: Tone, cents: Int, gain: F64) -> List<Wave> {
  seconds = lasting(tone) * (440.0 / mold.hertz).sqrt()
  [
    Wave { hertz: pitch(mold, tone, cents), gain, seconds },
    Wave { hertz: pitch(mold, tone, 0), gain: gain * twin_gain, seconds },
  ]
}

fn chord(mold: Mold, cents: fn(Tone) -> Int) -> List<Wave> {
  nominal = pitch(mold, :nominal, cents(:nominal))
  clang = clang_ratios.map(ratio => Wave {
    hertz: nominal * ratio,
    gain: 0.06 / ratio,
    seconds: 2.2 / ratio,
  })

  Tone.all.flat_map(tone => with_twin(mold, tone, cents(tone), loudness(tone))) + clang
}

pub fn struck(bell: Bell) -> List<Wave> { chord(bell.mold, tone => bell.cents(tone)) }

pub fn planned(bell: Bell) -> List<Wave> { chord(bell.mold, tone => bell.planned_cents(tone)) }

pub fn in_tune(mold: Mold) -> List<Wave> { chord(mold, _ => 0) }

pub fn alone(bell: Bell, tone: Tone) -> List<Wave> {
  with_twin(bell.mold, tone, bell.cents(tone), 0.16)
}
