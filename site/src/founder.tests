import random
import tasks
import ./molds { Mold }
import ./samples { nearly_there, sample, sample_casting, trial_cuts, true_cuts }

expect advise(sample(true_cuts)) == :dead_true
expect advise(sample(nearly_there + [2, 7])) == :refine(4)
expect advise(sample(nearly_there + [2, 7, 7])) == :only_sweet
expect advise(sample([4, 4, 4, 4])) == :hopeless

// Takes each cut that she names, and gives the rings' numbers as the page shows them.
fn follow(edit bell: Bell) -> List<Int> {
  var numbers = List<Int>()
  while advise(bell).ring() is some(ring) {
    expect bell.cut(ring)
    numbers.push(ring + 1)
  }

  numbers
}

test "after the trials, she names just the seven cuts that put every tone at 0" {
  var bell = sample(trial_cuts)
  expect chord(bell) == [26, 20, 30, 39, 24]
  expect follow(edit bell).sorted() == [1, 3, 3, 4, 6, 8, 8]
  expect chord(bell) == [0, 0, 0, 0, 0]
}

test "she leads a sweet bell on to 0, by rings that haven't been tried" {
  var bell = sample(nearly_there)
  expect chord(bell) == [3, 3, 1, 2, 4]
  expect follow(edit bell).sorted() == [2, 5, 7]
  expect chord(bell) == [0, 0, 0, 0, 0]
}

test "she hears that 0 is out of reach, though no tone is below it" {
  // Ring 2 has two added steps here, and a second cut from ring 7 leaves the hum odd.
  var made = sample_casting
  made.spare[1] = 2
  made.responses[3].pulls[6] = 0
  bell = sample(nearly_there + [5, 7, 7], casting: made)
  expect chord(bell) == [3, 0, 0, 0, 8] and advise(bell) == :only_sweet
}

test "she lets one ring make up for another that has lost more than its added metal" {
  // Ring 7 has two added steps, and the same figures as ring 5.
  var twins = sample_casting
  twins.spare[6] = 2
  for edit response in twins.responses { response.pulls[6] = response.pulls[4] }

  var bell = sample(trial_cuts + [5], casting: twins)
  expect chord(bell) == [26, 20, 30, 39, 24]
  expect follow(edit bell).sorted() == [1, 3, 3, 4, 6, 8, 8]
  expect chord(bell) == [0, 0, 0, 0, 0]
}

test "she still sweetens a bell that can't reach 0" {
  var bell = sample(trial_cuts + [5, 1, 3, 3, 4, 8, 8], mold: :bittern)
  expect chord(bell) == [0, -3, 1, 0, 22]
  expect follow(edit bell)[0] is 2 | 6 | 7
  expect bell.is_sweet()
}

test "following her makes any fresh bell dead true" (mold: Mold, seed: Int) {
  var bell = Bell(mold, mold.cast(seed))
  _ = follow(edit bell)
  expect chord(bell) == [0, 0, 0, 0, 0]
}

// Tries every way to go on cutting, by really cutting.
fn can_end_within(bell: Bell, cents: Int, first_ring: Int = 0) -> Bool {
  if Tone.all.all(tone => bell.cents(tone).abs() <= cents) { return true }
  if Tone.all.any(tone => bell.cents(tone) < -cents) { return false }
  for ring in first_ring..8 {
    var next = copy bell
    if next.cut(ring) and can_end_within(next, cents, first_ring: ring) { return true }
  }

  false
}

fn can_be_sweet(bell: Bell) -> Bool { can_end_within(bell, bell.mold.tolerance) }

fn can_be_true(bell: Bell) -> Bool { can_end_within(bell, 0) }

// Each ring is cut to within a step or two of true, where the answer is hardest to call.
fn nearly_tuned(mold: Mold, seed: Int, may_overcut: Bool) -> Bell {
  made = mold.cast(seed)
  var bell = Bell(mold, made), rng = random.new(seed)
  for ring, spare in made.spare {
    for _ in 0..spare + rng.between(-2, Int(may_overcut)) { _ = bell.cut(ring) }
  }

  bell
}

test "she gives up on just the bells that no cuts can save" (mold: Mold, seed: Int) {
  bell = nearly_tuned(mold, seed, may_overcut: true)
  expect (advise(bell) != :hopeless) == can_be_sweet(bell)
}

test "no cut that she names puts a star out of reach" (mold: Mold, seed: Int, may_overcut: Bool) {
  var bell = nearly_tuned(mold, seed, may_overcut)
  could_be_true = can_be_true(bell)
  while advise(bell).ring() is some(ring) {
    expect bell.cut(ring)
    expect can_be_sweet(bell)
    expect can_be_true(bell) == could_be_true
  }

  expect bell.is_true() == could_be_true
}

// Fails if she takes longer than this over them all. In a test that time is counted in calls and
// loop passes, so it's the same on every machine.
fn advise_within(limit: Duration, bells: [Bell]) -> List<Advice> {
  tasks.isolated(limits: tasks.Limits { cpu: :total(limit) }, () => bells.map(advise))
}

fn uncut_bittern(seed: Int) -> Bell { Bell(:bittern, Mold.bittern.cast(seed)) }

test "she's quick on an uncut Bittern" {
  // These take her about a second.
  bells = List.filled_by(200, uncut_bittern)
  expect advise_within(1.5s, bells).all(advice => advice is :cut(_))
}

test "she's quick even on the four hardest of 10,000 uncut Bitterns" {
  // These take her from 40 to 80 ms.
  bell = uncut_bittern(each(937, 1838, 3113, 4157))
  expect advise_within(100ms, [bell]) is [:cut(_)]
}

test "she's quick when a cut too many makes her rule out every way to 0" {
  ring = each(0..ring_count)
  bells = List.filled_by(25, seed => {
    made = Mold.bittern.cast(seed)
    sample(List.filled(made.spare[ring] + 1, ring + 1), mold: :bittern, casting: made)
  })

  expect advise_within(250ms, bells).all(advice => advice is :cut(_) | :hopeless)
}

test "she's quick on a sweet bell, even one that's 24 small cuts from true" {
  // Rings 6 to 8 have eight spare steps each, and move a tone by 1 or not at all.
  var made = sample_casting
  made.spare = [1, 1, 1, 1, 1, 8, 8, 8]
  for i in 0..tone_count {
    made.responses[i].governor = i
    made.responses[i].pulls = [0; ring_count]
    made.responses[i].pulls[5 + i % 3] = 1
  }

  expect advise_within(10ms, [sample([1, 2, 3, 4, 5], casting: made)]) is [:refine(_)]
}
