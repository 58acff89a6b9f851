import ./casting { Ring }
import ./laws { after_cuts }
import ./samples { sample }

// The chord's first ten waves are the five tones, each followed by its twin.
fn tone_wave(waves: [Wave], tone: Tone) -> Wave { waves[2 * Int(tone)] }

fn twin_wave(waves: [Wave], tone: Tone) -> Wave { waves[2 * Int(tone) + 1] }

fn pitches(waves: [Wave]) -> Text {
  Tone.all.map(tone => tone_wave(waves, tone).hertz.to_fixed(1)).join(" ")
}

fn cents_above(hertz: F64, reference: F64) -> F64 { 1200.0 * (hertz / reference).log2() }

expect pitches(in_tune(:wren)) == "246.9 493.9 592.7 740.8 987.8"
expect pitches(in_tune(:robin)) == "220.0 440.0 528.0 660.0 880.0"
expect pitches(in_tune(:curlew)) == "196.0 392.0 470.4 588.0 784.0"
expect pitches(in_tune(:heron)) == "146.8 293.7 352.4 440.5 587.3"
expect pitches(in_tune(:bittern)) == "98.0 196.0 235.2 294.0 392.0"

// The hum is 28 cents flat, and the rest are 27, 47, 62 and 51 sharp.
expect pitches(struck(sample([4, 4, 4, 4], mold: :bittern))) == "96.4 199.1 241.7 304.7 403.7"

test "each bell's prime is the note that's written on it" (mold: Mold) {
  scale = ["low G", "", "", "", "", "", "", "D", "", "", "", "", "G", "", "A", "", "B"]
  semitones_from_a = (scale.find(mold.note) else panic("the note is in the scale")) - 14
  prime = tone_wave(in_tune(mold), :prime)
  expect (cents_above(prime.hertz, 440.0) - F64(100 * semitones_from_a)).abs() < 0.1
}

test "any bell sounds as far from true as its gauges say" (
  mold: Mold,
  seed: Int,
  cuts: List<Ring>,
  tone: Tone,
) {
  bell = after_cuts(mold, mold.cast(seed), cuts)
  (heard, twin) = (tone_wave(struck(bell), tone), twin_wave(struck(bell), tone))
  expect twin.hertz == tone_wave(in_tune(mold), tone).hertz
  expect (cents_above(heard.hertz, twin.hertz) - F64(bell.cents(tone))).abs() < 0.000001
  expect alone(bell, tone).map(wave => wave.hertz) == [heard.hertz, twin.hertz]
}

test "a twin is quieter than its tone, and throbs against it to the end" (mold: Mold, tone: Tone) {
  waves = struck(sample([], mold: mold))
  (heard, twin) = (tone_wave(waves, tone), twin_wave(waves, tone))
  expect heard.gain / 2.0 < twin.gain < heard.gain
  expect twin.seconds == heard.seconds
}

test "the clang fades first, and then the tones from the highest down" (mold: Mold) {
  waves = in_tune(mold)
  lengths = Tone.all.map(tone => tone_wave(waves, tone).seconds)
  for i in 1..5 { expect lengths[i] < lengths[i - 1] }
  expect waves.size > 10 and waves[10..].all(clang => clang.seconds < lengths[4])
}

test "one stroke can be heard, and can't clip even if all its waves crest at once" (bell: Bell) {
  for waves in [struck(bell)] + Tone.all.map(tone => alone(bell, tone)) {
    expect waves.all(wave => 20.0 < wave.hertz < 20000.0 and wave.gain > 0.01)
    expect waves.map(wave => wave.gain).sum() < 1.0
  }
}
