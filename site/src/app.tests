// The whole page with its real speaker, and under random play.
import test_tabs { css, open_tab, wait }
import ./samples { sample, trial_cuts }
import ./speaker { Speaker }
import ./visits { SilentSpeaker, open_with }

with test_tabs

test "choosing a ring takes no metal, and cutting it shaves just that ring" {
  tab = open_tab("/")
  tab.click("Choose ring 4")
  expect tab.count(css(".shaved")) == 0
  tab.click("Cut ring 4")
  expect tab.texts(css(".shaved")) == ["4"]
}

test "a ring can't be cut a ninth time" {
  tab = open_tab("/")
  for _ in 0..8 {
    tab.click("Cut ring 1")
    wait(1s)
  }

  expect tab.is_disabled("Cut ring 1")
}

test "random play never breaks the page" with Speaker = SilentSpeaker {} {
  set_time_limit(120s)
  tab = open_with(sample(each(List<Int>(), trial_cuts)))
  tab.run_random_steps(80)
}
