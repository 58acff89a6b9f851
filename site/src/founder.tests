import random
import ./molds { Mold }
import ./samples { sample, true_cuts }

expect advise(sample(true_cuts)) == :stop
expect advise(sample([4, 4, 4, 4])) == :hopeless

test "following the founder makes any fresh bell sweet" (mold: Mold, seed: Int) {
  var bell = Bell(mold, mold.cast(seed))
  while advise(bell) is :cut(ring) { expect bell.cut(ring) }
  expect bell.is_sweet()
}

// Tries every way to go on cutting, by really cutting.
fn can_be_sweet(bell: Bell, first_ring: Int) -> Bool {
  if bell.is_sweet() { return true }
  if Tone.all.any(tone => bell.tuning(tone) == :flat) { return false }
  for ring in first_ring..8 {
    var next = copy bell
    if next.cut(ring) and can_be_sweet(next, ring) { return true }
  }

  false
}

test "she gives up on just the bells that no cuts can save" (mold: Mold, seed: Int) {
  // Each ring is cut to within a step or two of true, where the answer is hardest to call.
  made = mold.cast(seed)
  var bell = Bell(mold, made), rng = random.new(seed)
  for ring, spare in made.spare {
    for _ in 0..spare + rng.between(-2, 1) { _ = bell.cut(ring) }
  }

  expect (advise(bell) != :hopeless) == can_be_sweet(bell, 0)
}
