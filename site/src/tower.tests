import ./samples { sample }
import ./visits { save_of }

test "a save with its bells out of order, or a number out of range, isn't read" {
  saved = json.encode(Tower { bells: Mold.all.map(mold => sample([4], mold: mold)) })
  expect json.try_decode<Tower>(saved) is not none

  (sound, damaged) = each(
    (`"mold":"wren"`, `"mold":"robin"`),
    (`"spare":[2`, `"spare":[0`),
    (`"governor":7`, `"governor":8`),
    (`"lead":14`, `"lead":13`),
    (`"pulls":[3`, `"pulls":[13`),
    (`"depths":[0`, `"depths":[-1`),
    (`"depths":[0`, `"depths":[9`),
    (`"last_cut":3`, `"last_cut":8`),
    (`"guesses":[null`, `"guesses":[8`),
  )
  expect json.try_decode<Tower>(saved.replace(sound, damaged)) is none
}

test "a save whose plan couldn't have been pencilled isn't read" {
  saved = save_of(sample([1], plan: [1; 7]))
  expect json.try_decode<Tower>(saved) is not none

  (sound, damaged) = each(
    (`"plan":[7,0`, `"plan":[8,0`),
    (`"plan":[7,0`, `"plan":[-1,0`),
    (`"plan":[7,0`, `"plan":[7,1`),
    (`"is_hung":false`, `"is_hung":true`),
  )
  expect json.try_decode<Tower>(saved.replace(sound, damaged)) is none
}

test "an older build's save has had no changes, and only those that are made count" {
  var tower = json.decode<Tower>(save_of(sample([4])))
  expect tower.changes == 0
  expect tower.apply(sample([4]), :cut(0)) and tower.changes == 1
  expect not tower.apply(sample([4]), :hang) and not tower.recast(sample([4]), 7)
  expect tower.recast(sample([4, 1]), 7) and tower.changes == 2
}
