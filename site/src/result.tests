import test_tabs { css, wait }
import ./samples { good_plan, nearly_there, sample, trial_cuts, true_cuts }
import ./speaker { Speaker }
import ./visits {
  SilentSpeaker, choose_bell, chosen_ring, cut_rings, name_rings, names, no_names, no_plan,
  open_with, pencilled, readings, sounds,
}

with test_tabs, Speaker = SilentSpeaker {}

test "a bell that's cut true and rightly named wins three stars" {
  tab = open_with(sample([]))
  cut_rings(tab, true_cuts.reversed())
  name_rings(tab, [4, 1, 3, 8, 6])
  expect tab.count(css(".result, .answer, .governor, .spare, .stars")) == 0
  tab.click("Hang the bell")
  expect tab.is_visible("Wren rings dead true") and readings(tab) == "0 0 0 0 0"
  expect tab.count(css(".won")) == 3 and tab.texts(css(".stars")) == ["★★★"]
  expect tab.texts(css(".inscription")) == ["Wren", "B · 15 cuts"]
  expect tab.texts(css(".bright + .name")) == ["Wren"] and tab.count(css(".sour")) == 0
  tab.click("On to Robin")
  expect readings(tab) == "+52 +43 +47 +62 +51"
}

test "a sweet bell with two names swapped wins one star, and shows the answers" {
  tab = open_with(sample(true_cuts + [2]))
  name_rings(tab, [1, 4, 3, 8, 6])
  tab.click("Hang the bell")
  tab.reload()
  expect tab.is_visible("Wren rings sweet") and tab.texts(css(".stars")) == ["★☆☆"]
  expect tab.texts(css(".result li"))
    == ["★ A sweet chord", "☆ 3 of 5 rings rightly named", "☆ Every tone at 0"]
  expect tab.texts(css(".answer")) == ["4, not 1", "1, not 4", "3 ✓", "8 ✓", "6 ✓"]
  expect tab.texts(css(".governor")) == ["−16", "−14", "−20", "−22", "−18"]
  expect tab.texts(css(".ring"))[..3] == [
    "1 2 cuts · cast with 2 spare",
    "2 2 cuts · cast with 1 spare",
    "3 3 cuts · cast with 3 spare",
  ]
  expect tab.is_disabled("Ring 4 lowers the hum by 20")
}

test "hanging an unfinished bell asks first, and says what's unfinished" {
  tab = open_with(sample([4, 4, 4]))
  name_rings(tab, [4, 1])
  tab.click("Hang the bell")
  expect tab.has_text(css("dialog"), "It has 4 tones out of tune and 3 rings unnamed.")
  tab.click("Keep working")
  expect tab.is_visible("Cut ring 1")
  tab.click("Hang the bell")
  tab.click("Hang it anyway")
  expect tab.is_visible("Wren rings sour") and not tab.is_visible("Cut ring 1")
  expect tab.texts(css(".stars")) == ["☆☆☆"]
  expect tab.count(css(".bright")) == 0 and tab.count(css(".sour")) == 1
}

test "a finished bell with a plan is hung only after a yes, and without the plan's cuts" {
  tab = open_with(sample(nearly_there + [2, 7], plan: [2]))
  name_rings(tab, [4, 1, 3, 8, 6])
  tab.click("Hang the bell")
  expect tab.is_visible(
    "Its 1 pencilled cut won't be taken. Once it's hung, the cuts and the names are final."
  )
  tab.click("Keep working")
  expect pencilled(tab) == "0 1 0 0 0 0 0 0"
  tab.click("Hang the bell")
  tab.click("Hang it anyway")
  expect readings(tab) == "0 +3 +1 0 0" and tab.texts(css(".stars")) == ["★★☆"]
  expect tab.texts(css(".ring"))[4] == "5 0 cuts · cast with 1 spare"

  saved = tab.stored(:local, "bells")
  tab.press("p")
  expect tab.count(css(".pencil")) == 0 and tab.stored(:local, "bells") == saved
}

test "the question counts a plan's cuts, after what's unfinished in the real metal" {
  tab = open_with(sample(trial_cuts, plan: good_plan))
  tab.click("Hang the bell")
  expect tab.has_text(
    css("dialog"),
    "It has 5 tones out of tune and 5 rings unnamed. Its 7 pencilled cuts won't be taken.",
  )
}

test "recasting clears the plan" {
  tab = open_with(sample(trial_cuts, plan: good_plan))
  tab.click("Recast")
  tab.click("Melt it down")
  expect pencilled(tab) == no_plan
}

test "recasting asks first, and gives a different bell rather than the old one uncut" {
  tab = open_with(sample(trial_cuts))
  tab.click("Recast")
  tab.click("Keep it")
  expect readings(tab) == "+26 +20 +30 +39 +24"
  tab.click("Recast")
  tab.click("Melt it down")
  second = readings(tab)
  expect tab.count(css(".shaved")) == 0 and second != "+52 +43 +47 +62 +51"
  tab.click("Recast")
  tab.click("Melt it down")
  expect readings(tab) != second
}

test "a no leaves the chosen ring, and another bell or a recast starts at ring 1" {
  tab = open_with(sample(trial_cuts))
  for label in ["Choose ring 5", "Hang the bell", "Keep working", "Recast", "Keep it"] {
    tab.click(label)
  }

  wait(1s)
  expect chosen_ring(tab) == "5" and sounds() == "0 rasps, 0 strokes"
  for name in ["Robin", "Wren"] { choose_bell(tab, name) }
  expect chosen_ring(tab) == "1"

  for label in ["Choose ring 5", "Recast", "Melt it down"] { tab.click(label) }
  wait(1s)
  expect chosen_ring(tab) == "1" and sounds() == "0 rasps, 1 stroke"
}

test "hanging or recasting a bell stops the lathe, and goes back to ring 1" {
  tab = open_with(sample(trial_cuts))
  for key in ["5", "c"] { tab.press(key) }
  for label in each(["Hang the bell", "Hang it anyway"], ["Recast", "Melt it down"]) {
    tab.click(label)
  }

  wait(1s)
  expect chosen_ring(tab) == "1" and sounds() == "1 rasp, 1 stroke"
}

test "a hung bell can only be listened to, and recasting it takes its stars, cuts and names" {
  tab = open_with(sample(trial_cuts))
  cut_rings(tab, good_plan)
  name_rings(tab, [4, 1, 3, 8, 6])
  tab.click("Hang the bell")
  saved = tab.stored(:local, "bells")
  expect tab.texts(css(".stars")) == ["★★★"] and sounds() == "7 rasps, 8 strokes"

  for key in ["3", "c", "p", "r", "u"] { tab.press(key) }
  wait(1s)
  expect tab.stored(:local, "bells") == saved and sounds() == "7 rasps, 8 strokes"
  tab.press("s")
  expect sounds() == "7 rasps, 9 strokes"
  tab.press("t")
  expect sounds() == "7 rasps, 10 strokes"

  for label in ["Recast", "Melt it down"] { tab.click(label) }
  tab.reload()
  expect tab.count(css(".stars, .shaved")) == 0 and names(tab) == no_names
}

test "the tower's stars are added up once the last bell is hung" {
  tab = open_with(sample(true_cuts, mold: :heron))
  name_rings(tab, [4, 1, 3, 8, 6])
  tab.click("Hang the bell")
  for next in ["Wren", "Robin", "Curlew", "Bittern"] {
    expect not tab.is_visible("Hear your tower")
    tab.click("On to {next}")
    if next == "Robin" { name_rings(tab, [4, 1, 3, 8, 6]) }
    tab.click("Hang the bell")
    tab.click("Hang it anyway")
  }

  expect tab.is_visible("All five bells are hung, with 4 of 15 stars.")
  tab.click("Hear your tower")
  expect tab.is_visible("Stop the chime")
}
