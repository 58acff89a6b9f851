import ./samples { sample, trial_cuts, true_cuts }

fn chord(bell: Bell) -> List<Int> { Tone.all.map(tone => bell.cents(tone)) }

expect chord(sample([])) == [52, 43, 47, 62, 51]
expect chord(sample([4])) == [32, 39, 47, 62, 51]
expect chord(sample(trial_cuts)) == [26, 20, 30, 39, 24]
expect chord(sample(true_cuts)) == [0, 0, 0, 0, 0]
expect chord(sample([4, 4, 4, 4])) == [-28, 27, 47, 62, 51]

test "the edges of the tolerance are sweet" {
  expect [7, 6, -6, -7].map(cents => tuning_of(cents, 6)) == [:sharp, :sweet, :sweet, :flat]
}

test "a bell can be sweet without being true" {
  near = sample(true_cuts + [2])
  expect near.is_sweet() and not near.is_true()
}

test "a ring takes eight cuts and no more" {
  var worn = sample([2; 7])
  expect worn.cut(1)
  expect not worn.cut(1)
  expect worn.cut_count() == 8
}
