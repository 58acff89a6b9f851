import test_tabs { css, wait }
import ./samples { sample, trial_cuts }
import ./speaker { Speaker }
import ./visits { SilentSpeaker, cut_plan, cut_rings, open_with, pencil_rings, readings }

with test_tabs, Speaker = SilentSpeaker {}

test "the gauges show each tone, and how far the last cut moved it" {
  tab = open_with(sample([]))
  expect readings(tab) == "+52 +43 +47 +62 +51"
  cut_rings(tab, [4])
  expect readings(tab) == "+32 +39 +47 +62 +51"
  expect tab.texts(css(".moved")) == ["fell 20", "fell 4", "", "", ""]
  cut_rings(tab, [8])
  expect tab.texts(css(".moved")) == ["fell 3", "", "", "fell 18", ""]
}

test "the gauges give the fall of a plan or of a cut, whichever was later, after a reload too" {
  tab = open_with(sample(trial_cuts))
  cut_rings(tab, [2])
  pencil_rings(tab, [3, 3])
  cut_plan(tab)
  tab.reload()
  expect readings(tab) == "+24 +20 +2 +39 +18"
  expect tab.texts(css(".moved")) == ["", "", "fell 28", "", "fell 2"]

  cut_rings(tab, [8])
  tab.reload()
  expect readings(tab) == "+21 +20 +2 +21 +18"
  expect tab.texts(css(".moved")) == ["fell 3", "", "", "fell 18", ""]
}

test "a tone is judged by its own bell's tolerance" {
  cuts = [4, 4, 4, 6, 6]
  tab = open_with(sample(cuts))
  expect readings(tab) == "−8 +31 +43 +62 +7" and tab.is_visible("sweet ±10")
  expect tab.texts(css(".tuning")) == ["sweet", "sharp", "sharp", "sharp", "sweet"]
  strict = open_with(sample(cuts, mold: :curlew))
  expect strict.texts(css(".tuning")) == ["flat", "sharp", "sharp", "sharp", "sharp"]
}

test "only a ring that's been tried has a forecast, which is marked if it goes flat" {
  tab = open_with(sample([4, 4], mold: :curlew))
  expect tab.count(css(".forecast")) == 0
  tab.click("Choose ring 4")
  expect tab.texts(css(".forecast small")) == ["−8", "+31"]
  expect tab.texts(css(".too-far small")) == ["−8"]
}

// The scale runs from asinh(-30 / 40) = -0.693 to asinh(62 / 40) = 1.222.
test "the marks on a gauge are drawn at their pitches" {
  tab = open_with(sample([4]))
  tab.click("Choose ring 4")
  (mark, style) = each(
    (".needle", "bottom:74%"),
    (".forecast", "bottom:52%"),
    (".trail", "top:8%"),
    (".target", "bottom:23%"),
    (".target", "top:51%"),
  )
  drawn = tab.attribute(css(".tone-hum {mark}"), "style") else ""
  expect drawn.replace(" ", "").contains(style)
}

test "the plan's mark is drawn at its pitch, or at the foot of the track, and colored by its tuning" {
  tab = open_with(sample([4], plan: [4; 7]))
  (mark, style) = each(
    (".tone-hum .plan-mark.would-be-flat", "bottom:0%"),
    (".tone-prime .plan-mark.would-be-sharp", "bottom:50%"),
  )
  drawn = tab.attribute(css(mark), "style") else ""
  expect drawn.replace(" ", "").contains(style)
}

test "a double click takes one cut, and striking takes none" {
  tab = open_with(sample([]))
  tab.double_click("Cut ring 1")
  wait(1s)
  tab.click("Strike")
  expect readings(tab) == "+52 +27 +47 +59 +51"
}
