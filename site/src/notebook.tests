import test_tabs { BrowserTab, css }
import ./samples { good_plan, nearly_there, sample, trial_cuts }
import ./speaker { Speaker }
import ./visits {
  SilentSpeaker, cut_rings, hum_list, no_plan, open_with, pencil_rings, pencilled, readings,
}

with test_tabs, Speaker = SilentSpeaker {}

fn figures(tab: BrowserTab, number: Int) -> Text {
  tab.texts(css(".figure"))[5 * (number - 1)..5 * number].join(" ")
}

fn circled(tab: BrowserTab) -> List<Text> { tab.texts(css(".figure[aria-pressed=true]")) }

test "a ring's row is hidden until it's cut, and then shows what one cut does" {
  tab = open_with(sample([]))
  expect tab.texts(css(".figure")) == List.filled(40, "?")
  cut_rings(tab, [6, 6, 2])
  expect figures(tab, 6) == "0 0 −2 0 −22"
  expect figures(tab, 2) == "−2 0 0 0 −4"
  expect figures(tab, 5) == "? ? ? ? ?"
  expect tab.texts(css(".depth"))[..6]
    == ["0 cuts", "1 cut", "0 cuts", "0 cuts", "0 cuts", "2 cuts"]
}

test "a row's number chooses its ring" {
  tab = open_with(sample([]))
  tab.click("5 0 cuts")
  expect tab.is_visible("Cut ring 5") and tab.texts(css(".ring[aria-pressed=true] b")) == ["5"]
}

test "circling a figure names its ring, and can be moved or rubbed out" {
  tab = open_with(sample(trial_cuts))
  tab.click("Ring 8 lowers the hum by 3")
  expect tab.value(hum_list) == "8"
  tab.click("Ring 4 lowers the hum by 20")
  tab.click("Ring 1 lowers the prime by 16")
  expect circled(tab) == ["−16", "−20"]
  tab.click("Ring 4 lowers the hum by 20")
  expect circled(tab) == ["−16"] and tab.value(hum_list) == "0"
  expect readings(tab) == "+26 +20 +30 +39 +24"
}

test "picking a ring from the list circles its figure, and is remembered" {
  tab = open_with(sample(trial_cuts))
  tab.type(hum_list, "8")
  tab.reload()
  expect circled(tab) == ["−3"]
  tab.type(hum_list, "?")
  expect circled(tab).is_empty()
}

test "each row shows its pencilled cuts, and its buttons neither cut nor choose the ring" {
  tab = open_with(sample(trial_cuts))
  tab.click("Choose ring 5")
  expect pencilled(tab) == no_plan and tab.is_disabled("Rub out a cut from ring 8")
  pencil_rings(tab, good_plan)
  expect pencilled(tab) == "1 0 2 1 0 1 0 2"
  tab.click("Rub out a cut from ring 8")
  expect pencilled(tab) == "1 0 2 1 0 1 0 1"
  expect tab.texts(css(".depth")) == List.filled(8, "1 cut") and tab.is_visible("Cut ring 5")
  expect readings(tab) == "+26 +20 +30 +39 +24"
}

test "only a tried ring can be pencilled, by button or by key, and only up to eight cuts" {
  tab = open_with(sample([4]))
  for number in [1, 2, 3, 5, 6, 7, 8] {
    expect tab.is_disabled("Pencil a cut from ring {number}")
    tab.press("{number}")
    tab.press("p")
  }

  pencil_rings(tab, [4; 7])
  expect tab.is_disabled("Pencil a cut from ring 4")
  tab.press("4")
  tab.press("p")
  expect pencilled(tab) == "0 0 0 7 0 0 0 0" and tab.count(css(".overtaken")) == 0
}

test "the founder's answer and her ring outlast pencilling and rubbing out" {
  tab = open_with(sample(nearly_there + [2, 7]))
  tab.click("Ask the founder")
  words = tab.texts(css(".remarks"))
  expect tab.has_text(css(".remarks"), "Take a cut from ring 5.")
  for label in ["Pencil a cut from ring 2", "Rub out a cut from ring 2"] {
    tab.click(label)
    expect tab.texts(css(".remarks")) == words and tab.is_visible("Cut ring 5")
  }
}
