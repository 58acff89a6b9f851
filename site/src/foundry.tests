import test_tabs { BrowserTab, css, open_tab }
import ./samples { sample, trial_cuts }
import ./speaker { Speaker }
import ./visits { SilentSpeaker, cut_rings, open_with, readings, tower_readings }

with test_tabs, Speaker = SilentSpeaker {}

fn numbers(figures: [Text]) -> List<Int> {
  figures.map(figure => figure.replace("−", "-").to_int() else panic("a figure is a number"))
}

test "the first five bells outlast a reload, though no move was made" {
  tab = open_tab("/")
  shown = tower_readings(tab)
  tab.reload()
  expect tower_readings(tab) == shown
}

test "a second window on a first visit shows the same Wren, and cuts that one" {
  first = open_tab("/")
  fresh = numbers(first.texts(css(".cents")))
  second = open_tab("/")
  expect readings(second) == readings(first)

  cut_rings(second, [1])
  for tab in [first, second] {
    drops = numbers(tab.texts(css(".figure"))[..5])
    expect numbers(tab.texts(css(".cents"))) == List.filled_by(5, tone => fresh[tone] + drops[tone])
  }
}

test "opening a window leaves a saved tower alone" {
  first = open_with(sample(trial_cuts))
  second = open_tab("/")
  first.reload()
  for tab in [first, second] {
    expect readings(tab) == "+26 +20 +30 +39 +24"
    expect tab.texts(css(".depth")) == List.filled(8, "1 cut")
  }
}
