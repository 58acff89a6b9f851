import ./samples { sample }

test "a save with its bells out of order, or a number out of range, isn't read" {
  saved = json.encode(Tower { bells: Mold.all.map(mold => sample([4], mold: mold)) })
  expect json.try_decode<Tower>(saved) is not none

  (sound, damaged) = each(
    (`"mold":"wren"`, `"mold":"robin"`),
    (`"spare":[2`, `"spare":[0`),
    (`"governor":7`, `"governor":8`),
    (`"lead":14`, `"lead":13`),
    (`"pulls":[3`, `"pulls":[13`),
    (`"depths":[0`, `"depths":[-1`),
    (`"depths":[0`, `"depths":[9`),
    (`"last_cut":3`, `"last_cut":8`),
    (`"guesses":[null`, `"guesses":[8`),
  )
  expect json.try_decode<Tower>(saved.replace(sound, damaged)) is none
}
