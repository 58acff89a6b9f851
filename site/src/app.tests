import test_tabs { css, open_tab, wait }
import ./samples { sample, trial_cuts }
import ./speaker { Speaker }
import ./visits { SilentSpeaker, choose_bell, cut_rings, open_with, readings }

with test_tabs

test "choosing a ring takes no metal, and cutting it shaves just that ring" {
  tab = open_tab("/")
  tab.click("Choose ring 4")
  expect tab.count(css(".shaved")) == 0
  tab.click("Cut ring 4")
  expect tab.texts(css(".shaved")) == ["4"]
}

test "a ring can't be cut a ninth time" {
  tab = open_tab("/")
  for _ in 0..8 {
    tab.click("Cut ring 1")
    wait(1s)
  }

  expect tab.is_disabled("Cut ring 1")
}

test "each bell keeps its own cuts, and a reload doesn't put metal back" {
  tab = open_tab("/")
  tab.click("Cut ring 1")
  choose_bell(tab, "Heron")
  expect tab.count(css(".shaved")) == 0
  tab.click("Choose ring 7")
  tab.click("Cut ring 7")
  tab.reload()
  expect tab.texts(css("[aria-selected=true] .name")) == ["Heron"]
  expect tab.texts(css(".shaved")) == ["7"]
  choose_bell(tab, "Wren")
  expect tab.texts(css(".shaved")) == ["1"]
}

test "two windows work on the same bell, and neither undoes the other's cut" {
  (first, second) = (open_tab("/"), open_tab("/"))
  second.click("Choose ring 2")
  first.click("Cut ring 1")
  second.click("Cut ring 2")
  wait(1s)
  expect first.texts(css(".shaved")) == ["1", "2"]
  expect second.texts(css(".shaved")) == ["1", "2"]
}

test "a damaged save gives fresh bells" {
  tab = open_tab("/")
  damaged = each("nonsense", `{"bells":[]}`)
  tab.store(:local, "bells", damaged, is_heard: false)
  tab.store_file("bells", damaged.bytes)
  tab.reload()
  tab.click("Cut ring 1")
  expect tab.texts(css(".shaved")) == ["1"]
}

test "the page fits a phone, with Cut in reach of the notebook" {
  tab = open_with(sample(trial_cuts))
  tab.resize(each(320, 390), 720)
  expect not tab.overflows_horizontally(css("html"))
  tab.click("8 1 cut")
  expect 600.0 < tab.bounding_box("Cut ring 8").y < 680.0
}

test "in a narrow window, Tab doesn't leave a tone's button hidden behind the console" {
  tab = open_with(sample(trial_cuts))
  tab.resize(800, 600)
  tab.press_in("Hear it in tune", "tab")
  expect tab.is_focused("Hear the hum alone")
  expect not tab.bounding_box("Hear the hum alone").overlaps(tab.bounding_box(css(".console")))
}

test "every control on the bench is in sight when Tab reaches it" {
  set_time_limit(120s)

  // This bell is sweet and ring 1 is warned of, which makes the console tall.
  tab = open_with(sample([1, 1, 3, 3, 3, 4, 4, 6, 6, 8, 8, 8]))
  (width, height) = each((320, 568), (800, 600), (1024, 500))
  tab.resize(width, height)
  tab.focus(css("[role=tabpanel]"))
  while not tab.is_focused("Hang the bell") {
    tab.press("tab")
    focused = tab.bounding_box(css(":focus"))
    expect 0.0 < focused.y + focused.height / 2.0 < F64(height)
    expect not focused.overlaps(tab.bounding_box(css(".console")))
      or tab.count(css(".console :focus")) == 1
  }
}

test "the plan's buttons are in sight when Tab reaches them, above the tallest console" {
  tab = open_with(sample([1, 1, 3, 3, 3, 4, 4, 6, 6, 8, 8, 8], plan: [1]))
  (width, height) = each((320, 568), (800, 600))
  tab.resize(width, height)
  tab.focus("Hang the bell")
  for label in ["Hear the plan", "Cut the plan", "Rub out the plan"] {
    tab.press("tab")
    focused = tab.bounding_box(label)
    expect tab.is_focused(label) and 0.0 < focused.y < F64(height)
    expect not focused.overlaps(tab.bounding_box(css(".console")))
  }
}

test "the game goes on when the browser won't save it" {
  tab = open_with(sample([]))
  tab.set_storage_full(true)
  cut_rings(tab, [4, 4])
  expect readings(tab) == "+12 +35 +47 +62 +51"
}

test "random play never breaks the page" with Speaker = SilentSpeaker {} {
  set_time_limit(120s)
  tab = open_with(sample(each(List<Int>(), trial_cuts)))
  tab.run_random_steps(80)
}
