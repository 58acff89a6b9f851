import test_tabs { wait }
import ./samples { good_plan, sample, trial_cuts }
import ./visits { SilentSpeaker, choose_bell, cut_plan, cut_rings, open_with }

with test_tabs, Speaker = SilentSpeaker {}

fn last_pitches() -> List<Text> {
  calls = Speaker.play.calls
  calls[calls.size - 1].args.waves.map(wave => wave.hertz.to_fixed(1))
}

// Each of the five tones is followed by its twin.
fn last_tones() -> Text { List.filled_by(5, i => last_pitches()[2 * i]).join(" ") }

test "the bell sounds the tones that the gauges show" {
  tab = open_with(sample([], mold: :robin))
  expect Speaker.play.calls.is_empty()
  tab.click("Strike")
  expect last_tones() == "226.7 451.1 542.5 684.1 906.3"
  tab.click("Hear it in tune")
  expect last_tones() == "220.0 440.0 528.0 660.0 880.0"
}

test "a cut scrapes, and then strikes the bell as it now is" {
  tab = open_with(sample([], mold: :robin))
  tab.click("Cut ring 1")
  expect Speaker.scrape.calls.size == 1 and Speaker.play.calls.is_empty()
  wait(1s)
  expect last_tones() == "226.7 446.9 542.5 682.9 906.3"
}

test "the good plan sounds in tune, and a strike still sounds the real metal" {
  tab = open_with(sample(trial_cuts, plan: good_plan))
  for label in ["Hear the plan", "Hear it in tune", "Strike"] { tab.click(label) }
  expect Speaker.play.calls.map(call => call.args.waves)
    == [score.in_tune(:wren), score.in_tune(:wren), score.struck(sample(trial_cuts))]
}

test "a plan sounds as a strike does after its cuts" {
  tab = open_with(sample([1, 4], mold: :robin, plan: [1, 4, 4, 4]))
  tab.click("Hear the plan")
  heard = last_pitches()
  cut_rings(tab, [4, 1, 4, 4])
  expect last_pitches() == heard
}

test "cutting a plan scrapes once, and strikes the chord that it sounded once" {
  tab = open_with(sample([1, 4], plan: [1, 4, 4, 4]))
  tab.click("Hear the plan")
  heard = last_pitches()
  cut_plan(tab)
  expect Speaker.scrape.calls.size == 1 and Speaker.play.calls.size == 2
  expect last_pitches() == heard
}

test "leaving a bell as its plan is cut doesn't strike the next one" {
  tab = open_with(sample([1], plan: [1]))
  for label in ["Cut the plan", "Take the metal"] { tab.click(label) }
  choose_bell(tab, "Heron")
  wait(1s)
  expect Speaker.play.calls.is_empty()
}

test "a tone can be heard alone, against its true pitch" {
  tab = open_with(sample([], mold: :robin))
  tab.click("Hear the quint alone")
  expect last_pitches() == ["684.1", "660.0"]
}

test "leaving a bell in the middle of a cut doesn't strike the next one" {
  tab = open_with(sample([]))
  tab.click("Cut ring 1")
  choose_bell(tab, "Heron")
  wait(1s)
  expect Speaker.play.calls.is_empty()
}

test "a muted page stays silent, even after a reload" {
  tab = open_with(sample([]))
  tab.click("Mute")
  tab.reload()
  cut_rings(tab, [1])
  expect Speaker.play.calls.is_empty() and Speaker.scrape.calls.is_empty()
  tab.click("Mute")
  tab.click("Strike")
  expect Speaker.play.calls.size == 1
}

test "a ringing bell is damped by the next sound, and by Mute" {
  tab = open_with(sample([]))
  tab.click("Strike")
  earlier = Speaker.hush.calls.size
  tab.click(each("Hear it in tune", "Cut ring 1", "Mute"))
  expect Speaker.hush.calls.size == earlier + 1
}

test "a ringing bell is damped by Mute in another window" {
  tab = open_with(sample([]))
  tab.click("Strike")
  earlier = Speaker.hush.calls.size
  tab.store(:local, "muted", "true")
  expect tab.attribute("Mute", "aria-pressed") == "true"
  expect Speaker.hush.calls.size == earlier + 1
}
