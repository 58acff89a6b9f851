import test_tabs { css }
import ./samples { sample }
import ./speaker { Speaker }
import ./visits { SilentSpeaker, cut_rings, open_with }

with test_tabs, Speaker = SilentSpeaker {}

test "the wall and the halos are drawn from this bell's cuts and tones" {
  tab = open_with(sample([2]))
  cut_rings(tab, [8, 8])
  expect tab.attribute(css(".section"), "d") == shapes.section([0, 1, 0, 0, 0, 0, 0, 2])
  expect tab.attribute(css(".highlight"), "d") == shapes.band(7, 2)
  expect tab.attribute(css(".halo.tone-hum"), "d") == shapes.halo(226.0, 13, 44)
  expect tab.attribute(css(".halo.tone-quint"), "d") == shapes.halo(271.0, 28, 26)
}
