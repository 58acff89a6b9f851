import ./samples { good_plan, sample, trial_cuts, true_cuts }

fn chord(bell: Bell) -> List<Int> { Tone.all.map(tone => bell.cents(tone)) }

expect chord(sample([])) == [52, 43, 47, 62, 51]
expect chord(sample([4])) == [32, 39, 47, 62, 51]
expect chord(sample(trial_cuts)) == [26, 20, 30, 39, 24]
expect chord(sample(true_cuts)) == [0, 0, 0, 0, 0]
expect chord(sample([4, 4, 4, 4])) == [-28, 27, 47, 62, 51]

test "the edges of the tolerance are sweet" {
  expect [7, 6, -6, -7].map(cents => tuning_of(cents, 6)) == [:sharp, :sweet, :sweet, :flat]
}

test "a bell can be sweet without being true" {
  near = sample(true_cuts + [2])
  expect near.is_sweet() and not near.is_true()
}

test "a ring takes eight cuts and no more" {
  var worn = sample([2; 7])
  expect worn.cut(1)
  expect not worn.cut(1)
  expect worn.cut_count() == 8
}

test "only a tried ring is pencilled, and only up to its eighth cut" {
  var bell = sample([4], plan: [4; 6])
  expect not bell.pencil(0)
  expect bell.pencil(3) and not bell.pencil(3)
  expect bell.plan == [0, 0, 0, 7, 0, 0, 0, 0] and chord(bell) == [32, 39, 47, 62, 51]
}

test "rubbing out stops at the real cuts" {
  var bell = sample(trial_cuts, plan: good_plan)
  expect bell.rub_out(0) and not bell.rub_out(0)
  expect bell.plan == [0, 0, 2, 1, 0, 1, 0, 2]
  expect bell.rub_out_plan() and not bell.rub_out_plan()
  expect bell == sample(trial_cuts)
}

test "a cut uses up one of its own ring's pencilled cuts, and hanging clears the rest" {
  var bell = sample([4], plan: [4; 7])
  expect bell.cut(3) and bell.cut(0)
  expect bell.plan == [0, 0, 0, 6, 0, 0, 0, 0]
  expect bell.hang() and not bell.has_plan() and not bell.pencil(3)
}

test "a plan is cut all at once, and a later cut's fall is its own" {
  var bell = sample(trial_cuts, plan: good_plan)
  expect bell.cut_plan() and not bell.cut_plan()
  expect bell.depths == [2, 1, 3, 2, 1, 2, 1, 3] and chord(bell) == [0, 0, 0, 0, 0]
  expect Tone.all.map(tone => bell.last_fall(tone)) == [26, 20, 30, 39, 24]
  expect bell.cut(1)
  expect Tone.all.map(tone => bell.last_fall(tone)) == [2, 0, 0, 0, 4]
}

test "an earlier plan and names are put back, and the metal isn't" {
  var bell = sample(trial_cuts, plan: good_plan)
  earlier = bell.marks()
  expect bell.rub_out_plan() and bell.name(:hum, 3) and bell.cut(1)
  expect bell.restore(earlier) and bell == sample(trial_cuts + [2], plan: good_plan)
}

test "a plan isn't put back past a ring's eighth cut, on an uncut ring or on a hung bell" {
  earlier = sample([4], plan: [4; 6]).marks()
  expect sample([4, 4]).can_restore(earlier)

  var hung = sample([4])
  _ = hung.hang()
  refusing = each(sample([4, 4, 4]), sample([1]), hung)
  var bell = copy refusing
  expect not bell.restore(earlier) and bell == refusing
}

test "any plan shows and leaves the tones that its cuts would, one at a time" (
  mold: Mold,
  seed: u32,
  cuts: List<Ring>,
  wishes: List<Ring>,
) {
  var bell = Bell(mold, mold.cast(seed))
  for ring in cuts { _ = bell.cut(ring) }

  var stepped = copy bell
  before = chord(bell)
  for ring in wishes {
    is_allowed = stepped.depths[ring] > 0 and stepped.cut(ring)
    expect bell.pencil(ring) == is_allowed
  }

  expect chord(bell) == before
  expect Tone.all.map(tone => bell.planned_cents(tone)) == chord(stepped)
  expect bell.cut_plan() == (chord(stepped) != before)
  expect bell.depths == stepped.depths and not bell.has_plan()
}
