// What's in sight, and what overlaps. These tests need layout, so they run in Chromium.
import test_tabs { BoundingBox, BrowserTab, css, wait }
import ./backup { Backup }
import ./disk { FakeDisk, open_after_crash }
import ./elsewhere { move_elsewhere }
import ./samples { nearly_there, sample, trial_cuts }
import ./speaker { Speaker }
import ./tower { Move }
import ./visits { SilentSpeaker, open_with, pencil_rings }

with test_tabs, Speaker = SilentSpeaker {}

fn is_inside(box: BoundingBox, width: F64, height: F64) -> Bool {
  0.0 <= box.x < box.x + box.width <= width and 0.0 <= box.y < box.y + box.height <= height
}

// The figures of this kind in a phone's console, which is drawn over the rest of the page.
fn in_sight(tab: BrowserTab, kind: Str) -> Text {
  figures = css(".console .{kind}")
  expect tab.bounding_boxes(figures).all(box => is_inside(box, 390.0, 800.0))
  tab.texts(figures).join(" ")
}

test "the page fits a phone, with Cut in reach of the notebook" {
  tab = open_with(sample(trial_cuts))
  tab.resize(each(320, 390), 720)
  expect not tab.overflows_horizontally(css("html"))
  tab.click("8 1 cut")
  expect 600.0 < tab.bounding_box("Cut ring 8").y < 680.0
}

test "on a phone, the readings are in sight with Cut, and the plan's figures with the pencil" {
  tab = open_with(sample(trial_cuts))
  tab.resize(390, 800)
  tab.press("4")
  tab.press("c")
  wait(1s)
  expect is_inside(tab.bounding_box(css("h1")), 390.0, 800.0)
  expect is_inside(tab.bounding_box("Cut ring 4"), 390.0, 800.0)
  expect in_sight(tab, "reading") == "+6 +16 +30 +39 +24" and tab.count(css(".planned")) == 0

  pencil_rings(tab, [8])
  expect tab.bounding_box(css("h1")).y < 0.0
  for scroll in [0.0, 2000.0, -2000.0] {
    tab.scroll_by(css(".console"), 0.0, scroll)
    expect in_sight(tab, "reading") == "+6 +16 +30 +39 +24"
    expect in_sight(tab, "planned") == "+3 +16 +30 +21 +24"
  }
}

test "on a phone, Undo can be reached, and shares a line with Hang" {
  tab = open_with(sample(trial_cuts))
  tab.resize(390, 800)
  pencil_rings(tab, [1])
  tab.focus("Undo")
  undo = tab.bounding_box("Undo")
  expect is_inside(undo, 390.0, 800.0) and not undo.overlaps(tab.bounding_box(css(".console")))
  expect undo.y == tab.bounding_box("Hang the bell").y
  tab.click("Undo")
  expect tab.count(css(".planned")) == 0
}

test "Undo shares a line with Hang on the narrowest desk that stands beside the lathe" {
  tab = open_with(sample(trial_cuts))
  tab.resize(900, 800)
  expect tab.bounding_box("Undo").y == tab.bounding_box("Hang the bell").y
}

test "a plan's longest figures overlap nothing on the gauges" {
  tab = open_with(
    sample(trial_cuts, plan: [1, 3, 4, 6, 8].flat_map(number => List.filled(7, number)))
  )
  (width, height) = each((320, 568), (390, 800), (900, 800), (1280, 800))
  tab.resize(width, height)
  expect not tab.overflows_horizontally(css("html"))

  boxes = tab.bounding_boxes(css(".gauge :is(.planned, .cents, .moved, .forecast small)"))
  for i, box in boxes { expect not boxes[..i].any(other => other.overlaps(box)) }
}

test "the first pencilled cut doesn't move the notebook" {
  tab = open_with(sample(trial_cuts))
  tab.resize(each(390, 1280), 800)
  before = tab.bounding_box(css(".notebook"))
  tab.press("p")
  expect tab.count(css(".plan-mark")) == 5 and tab.bounding_box(css(".notebook")) == before
}

test "the bench fits 1280 by 800 with the most that it can have to say" {
  tab = open_with(sample(nearly_there + [2, 7, 7]))
  tab.resize(1280, 800)
  move_elsewhere(tab, [1, 3, 4, 6, 8].map(number => Move.pencil(number - 1)))
  tab.press("p")
  tab.click("Ask the founder")
  expect tab.has_text(css(".remarks"), "Careful!") and tab.count(css(".overtaken")) == 1
  expect tab.is_visible(
    "This plan would leave the hum, prime, tierce, quint and nominal flat for good."
  )
  expect is_inside(tab.bounding_box(css("main")), 1280.0, 800.0)
}

test "a hung bell's count of spare metal fits its row" {
  var bell = sample(nearly_there)
  _ = bell.hang()
  tab = open_with(bell)
  tab.resize(each(800, 900, 1280), 800)
  margin = tab.bounding_box(css("th", text: "Ring"))
  expect tab.bounding_boxes(css(".spare")).all(box => box.x + box.width <= margin.x + margin.width)
}

test "in a narrow window, Tab doesn't leave a tone's button hidden behind the console" {
  tab = open_with(sample(trial_cuts))
  tab.resize(800, 600)
  tab.press_in("Hear it in tune", "tab")
  expect tab.is_focused("Hear the hum alone")
  expect not tab.bounding_box("Hear the hum alone").overlaps(tab.bounding_box(css(".console")))
}

test "every control on the bench is in sight when Tab reaches it" {
  set_time_limit(120s)

  // This bell is sweet and ring 1 is warned of, which makes the console tall.
  tab = open_with(sample(nearly_there))
  (width, height) = each((320, 568), (800, 600), (1024, 500))
  tab.resize(width, height)
  tab.focus(css("[role=tabpanel]"))
  while not tab.is_focused("Hang the bell") {
    tab.press("tab")
    focused = tab.bounding_box(css(":focus"))
    expect 0.0 < focused.y + focused.height / 2.0 < F64(height)
    expect not focused.overlaps(tab.bounding_box(css(".console")))
      or tab.count(css(".console :focus")) == 1
  }
}

test "the plan's buttons are in sight when Tab reaches them, above the tallest console" {
  tab = open_with(sample(nearly_there, plan: [1]))
  (width, height) = each((320, 568), (800, 600))
  tab.resize(width, height)
  tab.focus("Hang the bell")
  for label in ["Hear the plan", "Cut the plan", "Rub out the plan"] {
    tab.press("tab")
    focused = tab.bounding_box(label)
    expect tab.is_focused(label) and 0.0 < focused.y < F64(height)
    expect not focused.overlaps(tab.bounding_box(css(".console")))
  }
}

test "the notice is in sight however the page is scrolled, and hides no control"
    with Backup = FakeDisk {} {
  set_time_limit(120s)
  tab = open_after_crash([], health: :stalled)
  (width, height) = each((1280, 800), (390, 800), (260, 568))
  tab.resize(width, height)
  wait(10s)
  notice = tab.bounding_box(css(".unchecked"))
  controls = tab.bounding_boxes(css(":is(header, .bench) :is(button, select, [role=button])"))
  expect not controls.any(control => control.overlaps(notice))
  if width == 1280 {
    expect controls.all(control => control.y + control.height <= 800.0)
  }

  for scroll in [0.0, 2000.0] {
    tab.scroll_by(css(".console"), 0.0, scroll)
    box = tab.bounding_box(css(".unchecked"))
    expect 0.0 <= box.y < 20.0 and box.height < 130.0 and box.x + box.width <= F64(width)
  }

  tab.focus("Recast")
  while not tab.is_focused("Hear the hum alone") {
    tab.press("shift+tab")
    expect not tab.bounding_box(css(":focus")).overlaps(tab.bounding_box(css(".unchecked")))
  }
}
