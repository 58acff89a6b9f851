// A window may be behind the save: it has a question open, or hasn't yet heard of another's move.
import test_tabs { css, open_tab, wait }
import ./elsewhere { Build, move_elsewhere, recast_elsewhere }
import ./samples { good_plan, sample, trial_cuts, true_cuts }
import ./speaker { Speaker }
import ./tones { Tone }
import ./tower { Move }
import ./visits {
  SilentSpeaker, choose_bell, cut_plan, name_rings, names, no_plan, open_with, pencil_rings,
  pencilled, planned, readings,
}

with test_tabs, Speaker = SilentSpeaker {}

test "two windows work on the same bell, and neither undoes the other's cut" {
  (first, second) = (open_tab("/"), open_tab("/"))
  second.click("Choose ring 2")
  first.click("Cut ring 1")
  second.click("Cut ring 2")
  wait(1s)
  expect first.texts(css(".shaved")) == ["1", "2"]
  expect second.texts(css(".shaved")) == ["1", "2"]
}

test "a yes doesn't hang a bell that another window has cast since" {
  tab = open_with(sample(trial_cuts))
  other = open_tab("/")
  tab.click("Hang the bell")
  other.click("Recast")
  other.click("Melt it down")
  tab.click("Hang it anyway")
  expect other.texts(css(".stars")).is_empty()
}

test "a yes doesn't melt the stars that another window has won since" {
  tab = open_with(sample(true_cuts))
  other = open_tab("/")
  tab.click("Recast")
  name_rings(other, [4, 1, 3, 8, 6])
  other.click("Hang the bell")
  tab.click("Melt it down")
  expect other.texts(css(".stars")) == ["★★★"]
}

test "a window that still shows a finished bell doesn't hang the one that replaced it" {
  tab = open_with(sample(true_cuts))
  name_rings(tab, [4, 1, 3, 8, 6])
  recast_elsewhere(tab)
  saved = tab.stored(:local, "bells")
  tab.click("Hang the bell")
  expect tab.count(css(".stars, .shaved")) == 0 and tab.stored(:local, "bells") == saved
}

test "a cut that's shown as safe doesn't go flat on top of one that the window missed" {
  tab = open_with(sample([1]))
  move_elsewhere(tab, [:cut(0), :cut(0)])
  tab.click("Cut ring 1")
  expect readings(tab) == "+52 −5 +47 +53 +51"
}

test "the page says why a move wasn't made, and takes it when it's made again" {
  (clicks, plan) = each<(List<Text>, List<Int>)>(
    (["Cut ring 1"], []),
    (["Ring 4 lowers the hum by 20"], []),
    (["Hang the bell", "Hang it anyway"], []),
    (["Recast", "Melt it down"], []),
    (["Pencil a cut from ring 4"], []),
    (["Rub out a cut from ring 4"], [4]),
    (["Rub out the plan"], [4]),
    (["Cut the plan", "Take the metal"], [4]),
  )
  tab = open_with(sample([4], plan: plan))

  // The other window's cut uses up any pencilled one, so it pencils that in again.
  move_elsewhere(tab, [Move.cut(3)] + plan.map(number => Move.pencil(number - 1)))
  missed = tab.stored(:local, "bells")
  for label in clicks { tab.click(label) }
  expect tab.stored(:local, "bells") == missed and readings(tab) == "+12 +35 +47 +62 +51"
  expect tab.is_visible("Nothing was done, since another window had changed this bell.")

  for label in clicks { tab.click(label) }
  expect tab.stored(:local, "bells") != missed and tab.count(css(".overtaken")) == 0
}

test "rubbing a name out doesn't bring back the news of an earlier refusal" {
  tab = open_with(sample([4]))
  move_elsewhere(tab, [:cut(3)])
  for count in [1, 0, 0] {
    tab.click("Ring 4 lowers the hum by 20")
    expect tab.count(css(".overtaken")) == count
  }
}

test "a ninth cut isn't blamed on another window" {
  tab = open_with(sample([1; 8]))
  tab.press("c")
  expect tab.count(css(".overtaken")) == 0
}

test "a yes doesn't melt a bell that another window has put on the lathe since" {
  tab = open_with(sample(trial_cuts))
  choose_bell(tab, "Robin")
  other = open_tab("/")
  tab.click("Recast")
  choose_bell(other, "Wren")
  wait(1s)
  tab.click("Melt it down")
  expect tab.texts(css("[aria-selected=true] .name")) == ["Robin"]
  expect readings(tab) != "+52 +43 +47 +62 +51"
  choose_bell(tab, "Wren")
  expect readings(tab) == "+26 +20 +30 +39 +24"
}

test "a yes doesn't hang a bell that another window has put on the lathe since" {
  tab = open_with(sample([], mold: :robin))
  other = open_tab("/")
  tab.click("Hang the bell")
  choose_bell(other, "Wren")
  wait(1s)
  tab.click("Hang it anyway")
  choose_bell(tab, "Robin")
  expect tab.is_visible("Robin rings sour") and tab.count(css(".stars")) == 1
}

test "a yes shows the verdict on its own bell, though another window has chosen a different one" {
  tab = open_with(sample([], mold: :robin))
  other = open_tab("/")
  tab.click("Hang the bell")
  choose_bell(other, "Wren")
  tab.click("Hang it anyway")
  expect tab.texts(css(".result h2")) == ["Robin rings sour"]
  expect Speaker.play.calls.map(call => call.args.waves[3].hertz) == [440.0]
}

test "a yes takes nothing from a plan that another window has added to" {
  tab = open_with(sample(trial_cuts, plan: good_plan))
  other = open_tab("/")
  tab.click("Cut the plan")
  pencil_rings(other, [2])
  tab.click("Take the metal")
  wait(1s)
  expect tab.is_visible("Nothing was done, since another window had changed this bell.")
  expect Speaker.scrape.calls.is_empty() and Speaker.play.calls.is_empty()
  for open in [tab, other] {
    expect readings(open) == "+26 +20 +30 +39 +24" and planned(open) == "−2 0 0 0 −4"
  }
}

test "a yes isn't for another plan of the same size" {
  tab = open_with(sample(trial_cuts, plan: [1]))
  move_elsewhere(tab, [:rub_out(0), :pencil(3)])
  cut_plan(tab)
  expect readings(tab) == "+26 +20 +30 +39 +24" and pencilled(tab) == "0 0 0 1 0 0 0 0"
}

test "two windows that both say yes take the plan once" {
  tabs = [open_with(sample(trial_cuts, plan: good_plan)), open_tab("/")]
  for label in ["Cut the plan", "Take the metal"] {
    for tab in tabs { tab.click(label) }
  }

  for tab in tabs { expect readings(tab) == "0 0 0 0 0" }
  expect tabs.map(tab => tab.count(css(".overtaken"))) == [0, 1]
}

test "a yes cuts its own bell's plan, though another window has chosen a different bell" {
  tab = open_with(sample(trial_cuts, mold: :robin, plan: good_plan))
  other = open_tab("/")
  tab.click("Cut the plan")
  choose_bell(other, "Wren")
  tab.click("Take the metal")
  wait(1s)
  expect tab.texts(css("[aria-selected=true] .name")) == ["Robin"] and readings(tab) == "0 0 0 0 0"
  expect Speaker.play.calls.map(call => call.args.waves[3].hertz) == [440.0]
}

test "a finished bell isn't hung unasked over a plan that the window missed" {
  var bell = sample(true_cuts)
  for tone in Tone.all { _ = bell.name(tone, 0) }
  tab = open_with(bell)
  move_elsewhere(tab, [:pencil(1)])
  tab.click("Hang the bell")
  expect tab.count(css(".stars")) == 0 and pencilled(tab) == "0 1 0 0 0 0 0 0"
}

test "only the window that last changed a plan can undo it, and only its own changes" {
  (first, second) = (open_with(sample(trial_cuts)), open_tab("/"))
  pencil_rings(first, [1])
  expect second.is_disabled("Undo") and first.is_enabled("Undo")
  pencil_rings(second, [2])
  expect planned(second) == "+24 +4 +30 +36 +20" and first.is_disabled("Undo")
  second.click("Undo")
  for tab in [first, second] {
    tab.press("u")
    expect pencilled(tab) == "1 0 0 0 0 0 0 0" and tab.is_disabled("Undo")
  }
}

test "another window's name ends the undoing of that bell alone" {
  (tab, other) = (open_with(sample(trial_cuts)), open_tab("/"))
  pencil_rings(tab, [1])
  choose_bell(tab, "Robin")
  name_rings(tab, [2])
  name_rings(other, [2, 5])
  expect tab.is_disabled("Undo") and names(tab) == "2 5 0 0 0"
  choose_bell(tab, "Wren")
  tab.click("Undo")
  expect pencilled(other) == no_plan
}

test "an Undo doesn't wipe out a move that the window missed" {
  (missed, can_undo) = each<(Move, Bool)>((:pencil(3), false), (:cut(3), false), (:cut(0), true))
  tab = open_with(sample([4]))
  pencil_rings(tab, [4])
  move_elsewhere(tab, [missed], build: each<Build>(:current, :before_undo))
  saved = tab.stored(:local, "bells")
  tab.click("Undo")
  expect tab.stored(:local, "bells") == saved and tab.is_enabled("Undo") == can_undo
  expect tab.is_visible("Nothing was done, since another window had changed this bell.")
}

test "a missed move on another bell leaves this one's changes to undo" {
  tab = open_with(sample([4]))
  pencil_rings(tab, [4])
  move_elsewhere(tab, [:name(:hum, 0)], mold: :robin)
  pencil_rings(tab, [4])
  for _ in 0..2 { tab.click("Undo") }
  expect pencilled(tab) == no_plan
}

test "another window's change ends the undoing, though it was changed back before this one looked" {
  tab = open_with(sample([4]))
  pencil_rings(tab, [4])
  move_elsewhere(tab, [:pencil(3), :rub_out(3)])

  // The window finds out by its next move, whichever that is.
  if each(true, false) { pencil_rings(tab, [4]) }
  tab.click("Undo")
  expect pencilled(tab) == "0 0 0 1 0 0 0 0" and tab.is_disabled("Undo")
}

test "an older window's change ends the undoing too, though it doesn't say when it was made" {
  tab = open_with(sample([4]))
  pencil_rings(tab, [4])
  for move in [Move.pencil(3), Move.rub_out(3)] {
    move_elsewhere(tab, [move], build: :before_undo, is_heard: true)
  }

  expect pencilled(tab) == "0 0 0 1 0 0 0 0" and tab.is_disabled("Undo")
}
