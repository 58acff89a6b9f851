import test_tabs { BrowserTab, css, wait }
import ./molds { Mold }
import ./samples { nearly_there, sample, trial_cuts, true_cuts }
import ./speaker { Speaker }
import ./visits { SilentSpeaker, cut_rings, name_rings, open_with, pencil_rings, planned, readings }

with test_tabs, Speaker = SilentSpeaker {}

const hang_or_ask =
  "The chord is sweet. " + "Hang the bell, or ask the founder whether it can ring dead true."

fn says(tab: BrowserTab, words: Str) -> Bool { tab.has_text(css(".remarks"), words) }

fn says_only(tab: BrowserTab, words: Text) -> Bool { tab.texts(css(".remarks")) == [words] }

test "the page says what to do at each stage" {
  tab = open_with(sample([]))
  expect says(tab, "Wren is fresh from the mold")
  cut_rings(tab, [1, 2, 3])
  expect says(tab, "5 rings left to try.")
  cut_rings(tab, trial_cuts[3..])
  expect says(tab, "Now bring every tone down")
  cut_rings(tab, [1, 3, 3, 4, 6, 8, 8])
  expect says(tab, "Now name the ring")
  name_rings(tab, [4, 1, 3, 8, 6])
  expect says(tab, "Every tone is dead true.")
  cut_rings(tab, [2])
  expect says(tab, hang_or_ask)
}

test "a sweet, named bell gets the same words and no question, whether or not 0 is in reach" {
  tab = open_with(sample(nearly_there + each<List<Int>>([2, 7], [2, 7, 7])))
  name_rings(tab, [4, 1, 3, 8, 6])
  tab.click("Choose ring 2")
  expect says_only(tab, hang_or_ask)
  tab.click("Hang the bell")
  expect tab.texts(css(".stars")) == ["★★☆"]
}

test "a cut that would go flat is warned of, and owned up to" {
  tab = open_with(sample([1, 1, 4, 4, 4]))
  tab.click("Choose ring 4")
  expect tab.texts(css(".remarks"))
    == ["Careful! Another cut from ring 4 would take the hum flat for good."]
  expect tab.count(css(".risky")) == 1
  tab.click("Choose ring 5")
  expect says(tab, "6 rings left to try.") and tab.count(css(".risky")) == 0
  cut_rings(tab, [4, 1])
  expect says(tab, "The hum and prime went flat") and not says(tab, "Careful!")
}

test "a cut to the very edge of the tolerance isn't warned of" {
  // A third cut from ring 4 leaves the hum at −8, which Robin allows and Curlew doesn't.
  (mold, is_warned) = each((Mold.robin, false), (Mold.curlew, true))
  tab = open_with(sample([4, 4], mold: mold))
  tab.click("Choose ring 4")
  expect says(tab, "Careful!") == is_warned
  expect tab.count(css(".risky")) == Int(is_warned)
  expect tab.count(css(".too-far")) == Int(is_warned)
}

test "a cut that would spoil a sweet bell is marked on the button and the gauge" {
  tab = open_with(sample(true_cuts))
  tab.click("Choose ring 4")
  expect tab.texts(css(".risky")) == ["Cut ring 4"] and tab.texts(css(".too-far small")) == ["−20"]
}

test "a cut that would spoil a sweet bell is warned of, beside the news that it's sweet" {
  // This is one cut from ring 5 short of true, and another from ring 8 would leave the quint at
  // −18.
  tab = open_with(sample([1, 1, 2, 3, 3, 3, 4, 4, 6, 6, 7, 8, 8]))
  warning = "Careful! Another cut from ring 8 would take the quint flat for good."
  cut_rings(tab, [8])
  expect readings(tab) == "0 +3 +1 0 0"
  expect says(tab, "That's a sweet chord!") and says(tab, warning)
  name_rings(tab, [4, 1, 3, 8, 6])
  expect says(tab, hang_or_ask) and says(tab, warning)
  tab.click("Choose ring 2")
  expect says(tab, "The chord is sweet.") and not says(tab, "Careful!")
}

test "trial cuts are called safe only while no ring has been cut twice" {
  tab = open_with(sample([4]))
  expect says(tab, "safe")
  cut_rings(tab, [4])
  expect not says(tab, "safe")
}

test "a ring with no cuts left says so" {
  tab = open_with(sample([7; 8]))
  tab.click("Choose ring 7")
  expect says(tab, "Ring 7 is too thin to cut again.")
}

test "the founder points to a ring without cutting it, and her words go once it's cut" {
  // Only the nominal is sharp, by one cut from ring 6.
  tab = open_with(sample(trial_cuts + [1, 3, 3, 4, 8, 8], mold: :bittern))
  tab.click("Ask the founder")
  expect says(tab, "Take a cut from ring 6.") and readings(tab) == "0 0 +2 0 +22"
  tab.click("Cut ring 6")
  expect not says(tab, "The founder listens.")
  tab.click("Ask the founder")
  expect says(tab, "The founder listens. “That's dead true.")
}

test "asking the founder again gives the same ring, and takes no metal" {
  tab = open_with(sample(trial_cuts))
  tab.click("Ask the founder")
  expect [1, 3, 4, 6, 8].any(number => says(tab, "Take a cut from ring {number}."))
  words = tab.texts(css(".remarks"))
  tab.click("Ask the founder")
  expect tab.texts(css(".remarks")) == words and readings(tab) == "+26 +20 +30 +39 +24"
}

test "following the founder after the trials wins three stars" {
  tab = open_with(sample(trial_cuts))
  for _ in 0..7 {
    tab.click("Ask the founder")
    expect says(tab, "Take a cut from ring")
    tab.click(css(".controls .main"))
    wait(1s)
  }

  tab.click("Ask the founder")
  expect says(tab, "That's dead true.") and readings(tab) == "0 0 0 0 0"
  name_rings(tab, [4, 1, 3, 8, 6])
  tab.click("Hang the bell")
  expect tab.texts(css(".stars")) == ["★★★"]
}

test "the founder leads a sweet bell on until it's dead true" {
  tab = open_with(sample(nearly_there))
  var pressed = List<Text>()
  for _ in 0..3 {
    tab.click("Ask the founder")
    expect says(tab, "It's sweet, but it can ring dead true.")
    pressed += tab.texts(css(".controls .main"))
    tab.click(css(".controls .main"))
    wait(1s)
  }

  expect pressed.sorted() == ["Cut ring 2", "Cut ring 5", "Cut ring 7"]
  expect readings(tab) == "0 0 0 0 0"
  tab.click("Ask the founder")
  expect says_only(tab, "The founder listens. “That's dead true. You don't need me.”")
}

test "the founder chooses an untried ring for the last cut, and its figures stay hidden" {
  tab = open_with(sample(nearly_there + [2, 7]))
  expect readings(tab) == "0 +3 +1 0 0" and says(tab, "Careful! Another cut from ring 1")
  tab.click("Ask the founder")
  expect says_only(
    tab,
    "The founder listens. “It's sweet, but it can ring dead true. Take a cut from ring 5.”",
  )
  expect tab.texts(css(".controls .main")) == ["Cut ring 5"] and tab.count(css(".risky")) == 0
  expect tab.texts(css(".figure"))[20..25].join(" ") == "? ? ? ? ?"
}

test "Cut is highlighted in place of Hang for as long as the founder says to cut" {
  tab = open_with(sample(nearly_there + [2, 7]))
  name_rings(tab, [4, 1, 3, 8, 6])
  expect tab.texts(css(".primary")) == ["Hang the bell"]
  tab.click("Ask the founder")
  expect tab.texts(css(".primary")) == ["Cut ring 5"]
  pencil_rings(tab, [2])
  expect planned(tab) == "−2 +3 +1 0 −4" and tab.texts(css(".primary")) == ["Cut ring 5"]
  tab.click("Cut ring 5")
  expect tab.texts(css(".primary")) == ["Hang the bell"]
  tab.click("Ask the founder")
  expect says(tab, "That's dead true.") and tab.texts(css(".primary")) == ["Hang the bell"]
}

test "the founder says when a sweet bell can't be made true, and a warning follows her words" {
  tab = open_with(sample(nearly_there + [2, 7, 7]))
  (number, tone) = each((1, "prime"), (8, "quint"))
  tab.click("Choose ring {number}")
  tab.click("Ask the founder")
  expect readings(tab) == "−1 +3 +1 −2 0"
  expect tab.texts(css(".controls .main")) == ["Cut ring {number}"]
  expect says_only(
    tab,
    "The founder listens. “That's sweet, and no cuts will make it dead true.” "
      + "Careful! Another cut from ring {number} would take the {tone} flat for good.",
  )
}

test "the founder gives up on a bell with a flat tone" {
  tab = open_with(sample([4, 4, 4, 4]))
  tab.click("Ask the founder")
  expect says(tab, "No cuts will sweeten this one now.") and readings(tab) == "−28 +27 +47 +62 +51"
}

test "the founder hears a dead end before any tone is flat" {
  // The nominal can't fall further, and the tierce can only come down far enough by moving it.
  tab = open_with(sample([2, 2, 2, 2, 2, 2, 2, 2, 6, 3], mold: :bittern))
  expect readings(tab) == "+36 +43 +31 +62 −4"
  tab.click("Ask the founder")
  expect says(tab, "No cuts will sweeten this one now.")
}

test "the founder's words don't hide a warning about another ring" {
  tab = open_with(sample(trial_cuts + [4]))
  tab.click("Ask the founder")
  expect says(tab, "The founder listens.")
  tab.click("Choose ring 4")
  expect says(tab, "Another cut from ring 4 would take the hum flat")
}

test "a lone warning gives way to the founder's words, and those go once a ring is named" {
  tab = open_with(sample(trial_cuts))
  cut_rings(tab, [1, 3, 3, 4, 6, 8])
  tab.click("Choose ring 4")
  expect readings(tab) == "+3 0 0 +18 0"
  expect says_only(tab, "Careful! Another cut from ring 4 would take the hum flat for good.")

  tab.click("Ask the founder")
  expect says_only(
    tab,
    "The founder listens. “There's a sweet chord in it yet. Take a cut from ring 8.”",
  )

  name_rings(tab, [4])
  expect says(tab, "Now bring every tone down into the green.") and not says(tab, "The founder")
  expect tab.is_visible("Cut ring 8")

  name_rings(tab, [4, 1, 3, 8])
  tab.click("Hang the bell")
  expect tab.has_text(css("dialog"), "It has 1 tone out of tune and 1 ring unnamed.")
}
