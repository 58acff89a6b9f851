import test_tabs { css, wait }
import ./samples { sample, trial_cuts }
import ./speaker { Speaker }
import ./visits {
  SilentSpeaker, hum_list, name_rings, names, no_plan, open_with, pencilled, planned, readings,
  sounds,
}

with test_tabs, Speaker = SilentSpeaker {}

test "the keys choose, cut and strike" {
  tab = open_with(sample([]))
  tab.press("8")
  tab.press("c")
  wait(1s)
  expect readings(tab) == "+49 +43 +47 +44 +51"
  tab.press("s")
  tab.press("t")
  expect Speaker.play.calls.map(call => call.args.waves[2].hertz.to_fixed(0))
    == ["506", "506", "494"]
}

test "P and R pencil and rub out a cut from the chosen ring" {
  tab = open_with(sample(trial_cuts))
  for key in ["3", "p", "p", "8", "p", "3", "r", "5", "r"] { tab.press(key) }
  expect pencilled(tab) == "0 0 1 0 0 0 0 1" and readings(tab) == "+26 +20 +30 +39 +24"
}

test "the keys still work once the button that had the focus is disabled" {
  tab = open_with(sample([1], plan: [1]))
  tab.click("Rub out a cut from ring 1")
  expect pencilled(tab) == no_plan
  tab.press("p")
  expect pencilled(tab) == "1 0 0 0 0 0 0 0"
}

test "the rules explain the pencil, Undo and their keys" {
  tab = open_with(sample([]))
  tab.click("How to play")
  for words in ["Plan in pencil.", "Pencil a cut", "Rub one out", "Undo a slip."] {
    expect tab.has_text(css("dialog"), words)
  }

  expect tab.texts(css("dialog .row > span")).has("U Undo")
}

test "holding the key takes one cut" {
  tab = open_with(sample([]))
  tab.focus("Cut ring 1")
  held = each("c", "enter")
  tab.key_down(held)
  wait(1s)
  tab.key_repeat(held)
  expect readings(tab) == "+52 +27 +47 +59 +51"
}

test "while the lathe turns, another ring can be cut, but not the same one again" {
  tab = open_with(sample(trial_cuts))
  for key in ["1", "c", "3", "c", "c"] { tab.press(key) }
  wait(1s)
  expect readings(tab) == "+26 +4 +16 +36 +23" and sounds() == "2 rasps, 2 strokes"
  expect tab.texts(css(".moved")) == ["", "", "fell 14", "", "fell 1"]
}

test "no cut is taken while copying, reading the rules or after hanging" {
  tab = open_with(sample([]))
  tab.press("ctrl+c")
  tab.click("How to play")
  expect tab.is_visible("Name the rings.")
  tab.press("c")
  tab.click("To the lathe")
  tab.click("Hang the bell")
  tab.press("c")
  tab.click("Hang it anyway")
  tab.press("c")
  wait(1s)
  expect readings(tab) == "+52 +43 +47 +62 +51"
}

test "after a pick in a tone's list, the keys cut, pencil and undo, and leave the name" {
  tab = open_with(sample(trial_cuts))
  if each(true, false) {
    name_rings(tab, [4])
  } else {
    tab.press_in("Ring 8 lowers the nominal by 0", "tab")
    for _ in 0..4 { tab.press("down") }
  }

  expect tab.is_focused(hum_list)
  for key in ["3", "c"] { tab.press(key) }
  expect names(tab) == "4 0 0 0 0" and readings(tab) == "+26 +20 +16 +39 +23"
  tab.press("p")
  expect planned(tab) == "+26 +20 +2 +39 +22"
  tab.press("u")
  expect pencilled(tab) == no_plan and names(tab) == "4 0 0 0 0"
}

// All that the keys do from this control: the chosen ring, the bell and the count of sounds after
// each. Each key is held until it repeats.
fn effects_of_keys(control: Str) -> List<Text> {
  tab = open_with(sample(trial_cuts))
  name_rings(tab, [4, 1])
  tab.focus(control)
  earlier = Speaker.play.calls.size
  effects = "1 2 4 5 6 7 8 3 p p p r u u c s t".words().list().map(key => {
    tab.key_down(key)
    tab.key_repeat(key)
    tab.key_up(key)
    if key == "c" { wait(1s) }
    expect names(tab) == "4 1 0 0 0"
    shown = tab.texts(css(".controls .main, .cents, .pencilled")).join(" ")
    "{key}: {shown}, {Speaker.play.calls.size - earlier} sounds"
  })

  tab.close()
  effects
}

test "every key does the same from each kind of control on the bench, and changes no name" {
  set_time_limit(120s)
  control = each(
    hum_list,
    "The ring that governs the nominal",
    "Ring 1 lowers the quint by 3",
    "Choose ring 2",
    "Recast",
  )
  expected = effects_of_keys("Strike")
  expect expected.last() == "t: Cut ring 3 +26 +20 +16 +39 +23 0 0 1 0 0 0 0 0, 3 sounds"
  expect effects_of_keys(control) == expected
}
