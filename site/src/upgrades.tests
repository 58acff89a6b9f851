// Older builds saved the tower under "tower", and those before the pencil saved no plans.
import test_tabs { BrowserTab, css, open_blank_tab, open_tab }
import ./samples { sample, trial_cuts, true_cuts }
import ./speaker { Speaker }
import ./tones { Tone }
import ./visits {
  SilentSpeaker, cut_rings, no_plan, pencil_rings, pencilled, readings, save_of, tower_readings,
}

with test_tabs, Speaker = SilentSpeaker {}

fn open_older(save: Str, is_full: Bool = false) -> BrowserTab {
  tab = open_blank_tab()
  tab.store(:local, "tower", save)
  tab.set_storage_full(is_full)
  tab.visit("/")
  tab
}

test "an older save opens with its cuts, names and stars, and keeps them" {
  var bell = sample(true_cuts)
  for i, number in [4, 1, 3, 8, 6] { _ = bell.name(Tone.all[i], number - 1) }
  _ = bell.hang()

  tab = open_older(save_of(bell))
  for _ in 0..2 {
    expect readings(tab) == "0 0 0 0 0" and tab.texts(css(".stars")) == ["★★★"]
    expect tab.texts(css(".answer")) == ["4 ✓", "1 ✓", "3 ✓", "8 ✓", "6 ✓"]
    tab.reload()
  }
}

test "an older save doesn't undo a newer move, even if an older build writes it again" {
  tab = open_older(save_of(sample([4])))
  cut_rings(tab, [4])
  tab.store(:local, "tower", save_of(sample([4])))
  expect readings(tab) == "+12 +35 +47 +62 +51"
  tab.reload()
  expect readings(tab) == "+12 +35 +47 +62 +51" and tab.stored(:local, "tower") is none
}

test "an older save doesn't come back when the newer one is lost" {
  tab = open_older(save_of(sample([4])))
  cut_rings(tab, [4])
  tab.store(:local, "bells", none, is_heard: false)
  tab.store_file("bells", none)
  tab.reload()
  expect tab.texts(css(".depth")) == List.filled(8, "0 cuts")
}

test "an older save stays until there's room to move it" {
  tab = open_older(save_of(sample([4])), is_full: true)
  tab.reload()
  expect readings(tab) == "+32 +39 +47 +62 +51"
  tab.set_storage_full(false)
  cut_rings(tab, [4])
  expect tab.stored(:local, "tower") is none
  tab.reload()
  expect readings(tab) == "+12 +35 +47 +62 +51"
}

test "a damaged older save gives way to fresh bells, and its text is kept" {
  tab = open_older("nonsense")
  shown = tower_readings(tab)
  tab.reload()
  expect tower_readings(tab) == shown and tab.stored(:local, "tower") == "nonsense"
}

test "a save from before the pencil opens with no plan, and with its last cut's fall" {
  none_planned = "[0,0,0,0,0,0,0,0]"
  save =
    save_of(sample(trial_cuts)).replace(",\"plan\":{none_planned},\"last_plan\":{none_planned}", "")
  expect not save.contains("plan")

  // After a crash, it may be in the backup alone.
  tab = open_tab("/")
  tab.store(:local, "bells", each<Text?>(save, none), is_heard: false)
  tab.store_file("bells", save.bytes)
  tab.reload()
  expect readings(tab) == "+26 +20 +30 +39 +24" and pencilled(tab) == no_plan
  expect tab.texts(css(".moved")) == ["fell 3", "", "", "fell 18", ""]

  pencil_rings(tab, [4])
  tab.reload()
  expect pencilled(tab) == "0 0 0 1 0 0 0 0"
  expect tab.texts(css(".moved")) == ["fell 3", "", "", "fell 18", ""]
}
