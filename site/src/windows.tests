// A window may be behind the save: it has a question open, or hasn't yet heard of another's move.
import test_tabs { css, open_tab }
import ./samples { sample, trial_cuts, true_cuts }
import ./speaker { Speaker }
import ./visits { SilentSpeaker, choose_bell, name_rings, open_with, readings, save_of }

with test_tabs, Speaker = SilentSpeaker {}

test "a yes doesn't hang a bell that another window has cast since" {
  tab = open_with(sample(trial_cuts))
  other = open_tab("/")
  tab.click("Hang the bell")
  other.click("Recast")
  other.click("Melt it down")
  tab.click("Hang it anyway")
  expect other.texts(css(".stars")).is_empty()
}

test "a yes doesn't melt the stars that another window has won since" {
  tab = open_with(sample(true_cuts))
  other = open_tab("/")
  tab.click("Recast")
  name_rings(other, [4, 1, 3, 8, 6])
  other.click("Hang the bell")
  tab.click("Melt it down")
  expect other.texts(css(".stars")) == ["★★★"]
}

test "a window that still shows a finished bell doesn't hang the one that replaced it" {
  tab = open_with(sample(true_cuts))
  name_rings(tab, [4, 1, 3, 8, 6])
  tab.store(:local, "bells", save_of(sample([])), is_heard: false)
  tab.click("Hang the bell")
  expect tab.texts(css(".stars")).is_empty() and readings(tab) == "+52 +43 +47 +62 +51"
}

test "a cut that's shown as safe doesn't go flat on top of one that the window missed" {
  tab = open_with(sample([1]))
  tab.store(:local, "bells", save_of(sample([1, 1, 1])), is_heard: false)
  tab.click("Cut ring 1")
  expect readings(tab) == "+52 −5 +47 +53 +51"
}

test "the page says why a move wasn't made, and takes it when it's made again" {
  clicks = each<List<Text>>(
    ["Cut ring 1"],
    ["Ring 4 lowers the hum by 20"],
    ["Hang the bell", "Hang it anyway"],
    ["Recast", "Melt it down"],
  )
  tab = open_with(sample([4]))
  missed = save_of(sample([4, 4]))
  tab.store(:local, "bells", missed, is_heard: false)
  for label in clicks { tab.click(label) }
  expect tab.stored(:local, "bells") == missed and readings(tab) == "+12 +35 +47 +62 +51"
  expect tab.is_visible("Nothing was done, since another window had changed this bell.")

  for label in clicks { tab.click(label) }
  expect tab.stored(:local, "bells") != missed and tab.count(css(".overtaken")) == 0
}

test "rubbing a name out doesn't bring back the news of an earlier refusal" {
  tab = open_with(sample([4]))
  tab.store(:local, "bells", save_of(sample([4, 4])), is_heard: false)
  for count in [1, 0, 0] {
    tab.click("Ring 4 lowers the hum by 20")
    expect tab.count(css(".overtaken")) == count
  }
}

test "a ninth cut isn't blamed on another window" {
  tab = open_with(sample([1; 8]))
  tab.press("c")
  expect tab.count(css(".overtaken")) == 0
}

test "a yes shows the verdict on its own bell, though another window has chosen a different one" {
  tab = open_with(sample([], mold: :robin))
  other = open_tab("/")
  tab.click("Hang the bell")
  choose_bell(other, "Wren")
  tab.click("Hang it anyway")
  expect tab.texts(css(".result h2")) == ["Robin rings sour"]
  expect Speaker.play.calls.map(call => call.args.waves[3].hertz) == [440.0]
}
