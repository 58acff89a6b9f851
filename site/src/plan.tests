import test_tabs { BrowserTab, css }
import ./samples { good_plan, sample, trial_cuts }
import ./speaker { Speaker }
import ./visits {
  SilentSpeaker, cut_rings, no_plan, open_with, pencil_rings, pencilled, planned, readings,
}

with test_tabs, Speaker = SilentSpeaker {}

const tried = "+26 +20 +30 +39 +24"

fn sentence(tab: BrowserTab) -> Text { tab.texts(css(".plan p")).join("") }

test "the plan's figures and its sentence follow the pencil, and the readings don't" {
  tab = open_with(sample(trial_cuts))
  pencil_rings(tab, good_plan)
  expect planned(tab) == "0 0 0 0 0" and sentence(tab) == "This plan would ring dead true."
  for number in [8, 3] { tab.click("Rub out a cut from ring {number}") }
  expect planned(tab) == "+3 0 +14 +18 +1"
  expect sentence(tab) == "This plan would leave the tierce and quint sharp."
  expect readings(tab) == tried
}

test "a plan is judged by its own bell's tolerance, to the very edge" {
  tab = open_with(sample(trial_cuts, mold: :bittern, plan: good_plan + [2]))
  expect planned(tab) == "−2 0 0 0 −4" and sentence(tab) == "This plan would ring sweet."
  pencil_rings(tab, [2])
  expect planned(tab) == "−4 0 0 0 −8"
  expect sentence(tab) == "This plan would leave the nominal flat for good."

  wren = open_with(sample(trial_cuts, plan: good_plan + [2, 2]))
  expect sentence(wren) == "This plan would ring sweet."
}

test "every flat tone is named, ahead of any sharp one" {
  tab = open_with(sample(trial_cuts, plan: [1, 1, 4, 4]))
  expect planned(tab) == "−14 −20 +30 +33 +24"
  expect sentence(tab) == "This plan would leave the hum and prime flat for good."
}

test "a cut uses up a pencilled cut from its own ring, and otherwise moves the plan's result" {
  tab = open_with(sample([4], plan: [4; 7]))
  expect planned(tab) == "−108 +11 +47 +62 +51"
  cut_rings(tab, [4])
  expect readings(tab) == "+12 +35 +47 +62 +51" and pencilled(tab) == "0 0 0 6 0 0 0 0"
  expect planned(tab) == "−108 +11 +47 +62 +51"
  cut_rings(tab, [1])
  expect pencilled(tab) == "0 0 0 6 0 0 0 0" and planned(tab) == "−108 −5 +47 +59 +51"
}

test "the guidance, the warnings, the forecasts and the founder go by the real metal" {
  plans: List<List<Int>> = [[], each<List<Int>>(good_plan, [4; 7])]
  seen = plans.map(plan => {
    tab = open_with(sample(trial_cuts, plan: plan))
    tab.click("Choose ring 4")
    before = tab.texts(css(".remarks, .risky, .primary, .forecast, .tuning, .moved"))
    tab.click("Ask the founder")
    before + tab.texts(css(".remarks"))
  })

  expect seen[0] == seen[1]
}

test "rubbing out the plan leaves the metal, and nothing to show or hear" {
  tab = open_with(sample(trial_cuts, plan: good_plan))
  tab.click("Rub out the plan")
  expect pencilled(tab) == no_plan and readings(tab) == tried
  expect tab.count(css(".planned, .plan-mark")) == 0 and not sentence(tab).contains("This plan")
  expect tab.is_disabled("Hear the plan") and tab.is_disabled("Rub out the plan")
}
