import json
import test_tabs { BrowserTab, css, wait }
import ./samples { good_plan, nearly_there, sample, trial_cuts }
import ./speaker { Speaker }
import ./visits {
  SilentSpeaker, choose_bell, cut_rings, hum_list, name_rings, names, no_names, no_plan, open_with,
  pencil_rings, pencilled, planned, readings,
}

with test_tabs, Speaker = SilentSpeaker {}

test "one Undo brings back a rubbed-out plan, and each press goes one change further back" {
  tab = open_with(sample(trial_cuts))
  expect tab.is_disabled("Undo")
  pencil_rings(tab, good_plan)
  tab.click("Rub out the plan")
  tab.click("Undo")
  expect pencilled(tab) == "1 0 2 1 0 1 0 2" and planned(tab) == "0 0 0 0 0"
  expect tab.is_visible("This plan would ring dead true.")
  tab.press("u")
  expect pencilled(tab) == "1 0 2 1 0 1 0 1" and planned(tab) == "+3 0 0 +18 0"
  expect tab.is_visible("This plan would leave the quint sharp.")
  for _ in 0..6 { tab.click("Undo") }
  expect pencilled(tab) == no_plan and tab.is_disabled("Undo")

  saved = tab.stored(:local, "bells")
  tab.press("u")
  expect tab.stored(:local, "bells") == saved and readings(tab) == "+26 +20 +30 +39 +24"
}

test "names and the pencil are undone in the order that they were changed" {
  tab = open_with(sample(trial_cuts))
  tab.click("Ring 4 lowers the hum by 20")
  name_rings(tab, [2])
  pencil_rings(tab, [3])
  tab.type(hum_list, "?")
  tab.click("Undo")
  expect names(tab) == "2 0 0 0 0" and pencilled(tab) == "0 0 1 0 0 0 0 0"
  tab.click("Undo")
  expect names(tab) == "2 0 0 0 0" and pencilled(tab) == no_plan
  tab.click("Undo")
  expect tab.texts(css(".figure[aria-pressed=true]")) == ["−20"] and names(tab) == "4 0 0 0 0"
  tab.click("Undo")
  expect names(tab) == no_names and tab.is_disabled("Undo")
}

test "U undoes a slip in a tone's list, while that still has the focus" {
  tab = open_with(sample(trial_cuts))
  name_rings(tab, [4, 2])
  for key in ["ctrl+u", "u"] { tab.press_in("The ring that governs the prime", key) }
  expect names(tab) == "4 0 0 0 0"
}

test "Undo looks past what changed nothing, makes no sound, and leaves the chosen ring" {
  tab = open_with(sample([4]))
  pencil_rings(tab, [4, 4])
  for key in ["1", "p", "r", "s"] { tab.press(key) }
  for label in ["Hear the plan", "Cut the plan"] { tab.click(label) }
  tab.press("u")
  for label in ["Keep planning", "How to play"] { tab.click(label) }
  tab.press("u")
  tab.click("To the lathe")
  expect pencilled(tab) == "0 0 0 2 0 0 0 0" and planned(tab) == "−8 +31 +47 +62 +51"

  tab.click("Undo")
  wait(1s)
  expect pencilled(tab) == "0 0 0 1 0 0 0 0" and planned(tab) == "+12 +35 +47 +62 +51"
  expect Speaker.play.calls.size == 2 and Speaker.scrape.calls.is_empty()
  expect tab.is_visible("Cut ring 1") and tab.count(css("dialog")) == 0
}

test "each bell has its own changes to undo" {
  tab = open_with(sample(trial_cuts))
  pencil_rings(tab, [1])
  choose_bell(tab, "Robin")
  expect tab.is_disabled("Undo")
  tab.type("The ring that governs the prime", "2")
  choose_bell(tab, "Wren")
  tab.click("Undo")
  expect pencilled(tab) == no_plan and tab.is_disabled("Undo")
  choose_bell(tab, "Robin")
  expect names(tab) == "0 2 0 0 0"
  tab.click("Undo")
  expect names(tab) == no_names
}

test "a reload keeps what an Undo left, and forgets the changes before it" {
  tab = open_with(sample(trial_cuts))
  pencil_rings(tab, [1, 3])
  tab.click("Undo")
  tab.reload()
  expect pencilled(tab) == "1 0 0 0 0 0 0 0" and planned(tab) == "+26 +4 +30 +36 +24"
  expect tab.is_disabled("Undo")
}

test "the founder's answer and her ring outlast undoing the pencil" {
  tab = open_with(sample(nearly_there + [2, 7]))
  pencil_rings(tab, [2])
  tab.click("Ask the founder")
  words = tab.texts(css(".remarks"))
  expect tab.has_text(css(".remarks"), "Take a cut from ring 5.")
  tab.click("Undo")
  expect pencilled(tab) == no_plan and readings(tab) == "0 +3 +1 0 0"
  expect tab.texts(css(".remarks")) == words and tab.is_visible("Cut ring 5")
}

test "a hundred changes can be undone" {
  set_time_limit(120s)
  tab = open_with(sample(trial_cuts))
  for _ in 0..50 {
    for key in ["p", "r"] { tab.press(key) }
  }

  for _ in 0..99 { tab.press("u") }
  expect pencilled(tab) == "1 0 0 0 0 0 0 0"
  tab.click("Undo")
  expect pencilled(tab) == no_plan and tab.is_disabled("Undo")
}

test "Undo looks past a cut that left the plan alone, and puts no metal back" {
  tab = open_with(sample([4]))
  name_rings(tab, [2])
  pencil_rings(tab, [4])
  cut_rings(tab, [1])
  for _ in 0..2 { tab.click("Undo") }
  expect pencilled(tab) == no_plan and names(tab) == no_names
  expect readings(tab) == "+32 +23 +47 +59 +51"
}

test "Undo stops at a plan that would now take a ring past eight cuts" {
  tab = open_with(sample([4], plan: [4; 7]))
  tab.click("Rub out the plan")
  cut_rings(tab, [4])
  name_rings(tab, [4])
  tab.click("Undo")
  expect names(tab) == no_names and tab.is_disabled("Undo")
  tab.press("u")
  expect pencilled(tab) == no_plan and readings(tab) == "+12 +35 +47 +62 +51"
}

test "nothing is undone from before pencilled cuts were taken, a hanging or a recast" {
  tab = open_with(sample(trial_cuts))
  name_rings(tab, [4])
  pencil_rings(tab, [1, 1])
  for label in each<List<Text>>(
    ["Cut ring 1"],
    ["Cut the plan", "Take the metal"],
    ["Hang the bell", "Hang it anyway"],
    ["Rub out the plan", "Hang the bell", "Hang it anyway"],
    ["Recast", "Melt it down"],
  ) {
    tab.click(label)
  }

  saved = tab.stored(:local, "bells")
  tab.press("u")
  expect tab.is_disabled("Undo") and tab.stored(:local, "bells") == saved
}

test "a recast bell doesn't get the old one's name, though both were left blank" {
  tab = open_with(sample([4]))
  for _ in 0..2 { tab.click("Ring 4 lowers the hum by 20") }
  for label in ["Recast", "Melt it down"] { tab.click(label) }
  expect tab.is_disabled("Undo")
  name_rings(tab, [2])
  tab.click("Undo")
  expect names(tab) == no_names and tab.is_disabled("Undo")
}

// These are moves on ring 1 or the hum, apart from `cut_another`.
type Step = pencil | rub_out | rub_out_plan | name(Bool) | cut | cut_another | cut_plan | undo

table move_for(step: Step) -> Move? {
  :pencil       => :pencil(0)
  :rub_out      => :rub_out(0)
  :rub_out_plan => :rub_out_plan
  :name(is_set) => :name(:hum, if is_set { 3 } else { none })
  :cut          => :cut(0)
  :cut_another  => :cut(1)
  :cut_plan     => :cut_plan
  :undo         => none
}

// Each step says which window takes it. Neither hears of the other's moves until its own next step.
test "two windows undo just what a plain model does" (steps: List<(Bool, Step)>) {
  start = sample([1; 4])
  var tower = json.decode<Tower>(visits.save_of(start))
  var histories = [History(start), History(start)]

  // The model has one pile of earlier bells, which belongs to the window that last added to it.
  var pile = List<Bell>(), owner = 0
  for (is_second, step) in steps {
    (window, before, seen) = (Int(is_second), copy tower, copy tower.bell(:wren))
    fits = pile.last() is some(latest) and latest.plan[0] + seen.depths[0] <= 8
    marks = histories[window].latest(tower)
    expect marks == if window == owner and fits { pile.last()?.marks() } else { none }

    undoing = marks.map(earlier => Move.restore(earlier, histories[window].left_at))
    move = move_for(step) else undoing else continue
    if tower.apply(seen, move) { histories[window].note(before, move, tower) }

    bell = tower.bell(:wren)
    if step == :undo {
      expect bell.marks() == pile.pop()?.marks() and bell.depths == seen.depths
    } else if bell.plan != seen.plan or bell.guesses != seen.guesses {
      if window != owner or bell.depths != seen.depths { pile.clear() }
      if bell.depths == seen.depths { pile.push(seen) }
      owner = window
    }
  }
}
