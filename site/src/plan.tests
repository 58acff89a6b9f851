import test_tabs { BrowserTab, css }
import ./samples { good_plan, sample, trial_cuts }
import ./speaker { Speaker }
import ./visits {
  SilentSpeaker, cut_plan, cut_rings, no_plan, open_with, pencil_rings, pencilled, planned,
  readings,
}

with test_tabs, Speaker = SilentSpeaker {}

const tried = "+26 +20 +30 +39 +24"

fn sentence(tab: BrowserTab) -> Text { tab.texts(css(".plan p")).join("") }

test "the plan's figures and its sentence follow the pencil, and the readings don't" {
  tab = open_with(sample(trial_cuts))
  pencil_rings(tab, good_plan)
  expect planned(tab) == "0 0 0 0 0" and sentence(tab) == "This plan would ring dead true."
  for number in [8, 3] { tab.click("Rub out a cut from ring {number}") }
  expect planned(tab) == "+3 0 +14 +18 +1"
  expect sentence(tab) == "This plan would leave the tierce and quint sharp."
  expect readings(tab) == tried
}

test "a plan is judged by its own bell's tolerance, to the very edge" {
  tab = open_with(sample(trial_cuts, mold: :bittern, plan: good_plan + [2]))
  expect planned(tab) == "−2 0 0 0 −4" and sentence(tab) == "This plan would ring sweet."
  pencil_rings(tab, [2])
  expect planned(tab) == "−4 0 0 0 −8"
  expect sentence(tab) == "This plan would leave the nominal flat for good."

  wren = open_with(sample(trial_cuts, plan: good_plan + [2, 2]))
  expect sentence(wren) == "This plan would ring sweet."
}

test "every flat tone is named, ahead of any sharp one" {
  tab = open_with(sample(trial_cuts, plan: [1, 1, 4, 4]))
  expect planned(tab) == "−14 −20 +30 +33 +24"
  expect sentence(tab) == "This plan would leave the hum and prime flat for good."
}

test "a cut uses up a pencilled cut from its own ring, and otherwise moves the plan's result" {
  tab = open_with(sample([4], plan: [4; 7]))
  expect planned(tab) == "−108 +11 +47 +62 +51"
  cut_rings(tab, [4])
  expect readings(tab) == "+12 +35 +47 +62 +51" and pencilled(tab) == "0 0 0 6 0 0 0 0"
  expect planned(tab) == "−108 +11 +47 +62 +51"
  cut_rings(tab, [1])
  expect pencilled(tab) == "0 0 0 6 0 0 0 0" and planned(tab) == "−108 −5 +47 +59 +51"
}

test "the guidance, the warnings, the forecasts and the founder go by the real metal" {
  plans: List<List<Int>> = [[], each<List<Int>>(good_plan, [4; 7])]
  seen = plans.map(plan => {
    tab = open_with(sample(trial_cuts, plan: plan))
    tab.click("Choose ring 4")
    before = tab.texts(css(".remarks, .risky, .primary, .forecast, .tuning, .moved"))
    tab.click("Ask the founder")
    before + tab.texts(css(".remarks"))
  })

  expect seen[0] == seen[1]
}

test "rubbing out the plan leaves the metal, and nothing to show, hear or cut" {
  tab = open_with(sample(trial_cuts, plan: good_plan))
  tab.click("Rub out the plan")
  expect pencilled(tab) == no_plan and readings(tab) == tried
  expect tab.count(css(".planned, .plan-mark")) == 0 and not sentence(tab).contains("This plan")
  expect ["Hear the plan", "Cut the plan", "Rub out the plan"].all(label => tab.is_disabled(label))
}

test "cutting the plan asks first, and a no changes nothing" {
  tab = open_with(sample(trial_cuts, plan: good_plan))
  saved = tab.stored(:local, "bells")
  tab.click("Cut the plan")
  expect tab.is_visible("Take 7 cuts from Wren?")
  expect tab.has_text(css("dialog"), "This plan would ring dead true.")
  if each(true, false) { tab.click("Keep planning") } else { tab.press("escape") }
  expect tab.count(css("dialog")) == 0 and tab.stored(:local, "bells") == saved
  expect readings(tab) == tried and planned(tab) == "0 0 0 0 0"
}

test "a yes takes every cut, and the gauges give the whole fall, also after a reload" {
  tab = open_with(sample(trial_cuts))
  tab.click("Choose ring 5")
  pencil_rings(tab, good_plan)
  cut_plan(tab)
  expect tab.is_visible("Cut ring 5") and tab.is_focused(css(".console"))
  for _ in 0..2 {
    expect readings(tab) == "0 0 0 0 0" and pencilled(tab) == no_plan
    expect tab.texts(css(".depth")).join(", ")
      == "2 cuts, 1 cut, 3 cuts, 2 cuts, 1 cut, 2 cuts, 1 cut, 3 cuts"
    expect tab.texts(css(".moved")) == ["fell 26", "fell 20", "fell 30", "fell 39", "fell 24"]
    tab.reload()
  }
}

test "the question warns of a flat tone, and a yes takes all the cuts even so" {
  tab = open_with(sample(trial_cuts, mold: :bittern, plan: good_plan + [2, 2]))
  tab.click("Cut the plan")
  expect tab.is_visible("Take 9 cuts from Bittern?")
  expect tab.has_text(css("dialog"), "This plan would leave the nominal flat for good.")
  tab.click("Take the metal")
  expect readings(tab) == "−4 0 0 0 −8"
}

test "the keys don't change a plan while its question is open" {
  tab = open_with(sample([1], plan: [1]))
  tab.click("Cut the plan")
  expect tab.is_visible("Take 1 cut from Wren?")
  for key in ["p", "p", "r", "c"] { tab.press(key) }
  tab.click("Take the metal")
  expect readings(tab) == "+52 +11 +47 +56 +51" and pencilled(tab) == no_plan
}

test "the largest plan takes every ring to its eighth cut" {
  tab = open_with(sample(trial_cuts, plan: trial_cuts.flat_map(number => List.filled(7, number))))
  expect planned(tab) == "−156 −141 −89 −122 −165"
  tab.click("Cut the plan")
  expect tab.is_visible("Take 56 cuts from Wren?")
  tab.click("Take the metal")
  expect readings(tab) == "−156 −141 −89 −122 −165"
  expect tab.texts(css(".depth")) == List.filled(8, "8 cuts")
}
