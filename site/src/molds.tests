test "no ring governs two tones" (mold: Mold, seed: Int) {
  made = mold.cast(seed)
  expect Set.of(Tone.all.map(tone => made.governor(tone))).size == 5
}

test "every trial cut has something to show" (mold: Mold, seed: Int, ring: Ring) {
  made = mold.cast(seed)
  expect Tone.all.count(tone => made.drop(ring, tone) > 0) == mold.reach + 1
}

test "the trial cuts alone leave every tone to be tuned" (mold: Mold, seed: Int, tone: Tone) {
  expect mold.cast(seed).sharpness([1; 8], tone) > mold.tolerance
}

test "every bell responds differently" {
  var seen = Set<List<Int>>()
  for mold in Mold.all {
    for seed in 0..100 {
      made = mold.cast(seed)
      _ = seen.add(Tone.all.flat_map(tone => List.filled_by(8, ring => made.drop(ring, tone))))
    }
  }

  expect seen.size == 500
}

test "any ring may govern any tone" (mold: Mold, tone: Tone) {
  expect Set.of(List.filled_by(100, seed => mold.cast(seed).governor(tone))).size == 8
}
