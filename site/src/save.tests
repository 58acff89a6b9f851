import json
import test_tabs { BrowserTab, css, open_blank_tab, open_tab }
import ./molds { Mold }
import ./samples { sample, trial_cuts }
import ./speaker { Speaker }
import ./visits {
  SilentSpeaker, choose_bell, cut_rings, has_notice, open_with, readings, sounds, tower_readings,
}

with test_tabs, Speaker = SilentSpeaker {}

fn numbers(figures: [Text]) -> List<Int> {
  figures.map(figure => figure.replace("−", "-").to_int() else panic("a figure is a number"))
}

fn cents(tab: BrowserTab) -> List<Int> { numbers(tab.texts(css(".cents"))) }

// These readings, less ring 1's figures in the notebook.
fn less_first_ring(tab: BrowserTab, before: [Int]) -> List<Int> {
  figures = numbers(tab.texts(css(".figure"))[..5])
  List.filled_by(5, tone => before[tone] + figures[tone])
}

test "each bell keeps its own cuts, and a reload doesn't put metal back" {
  tab = open_tab("/")
  tab.click("Cut ring 1")
  choose_bell(tab, "Heron")
  expect tab.count(css(".shaved")) == 0
  tab.click("Choose ring 7")
  tab.click("Cut ring 7")
  tab.reload()
  expect tab.texts(css("[aria-selected=true] .name")) == ["Heron"]
  expect tab.texts(css(".shaved")) == ["7"]
  choose_bell(tab, "Wren")
  expect tab.texts(css(".shaved")) == ["1"]
}

test "a damaged save gives fresh bells" {
  tab = open_tab("/")
  damaged = each("nonsense", `{"bells":[]}`)
  tab.store(:local, "bells", damaged, is_heard: false)
  tab.store_file("bells", damaged.bytes)
  tab.reload()
  tab.click("Cut ring 1")
  expect tab.texts(css(".shaved")) == ["1"]
}

test "the game goes on when the browser won't save it" {
  tab = open_with(sample([]))
  tab.set_storage_full(true)
  cut_rings(tab, [4, 4])
  expect readings(tab) == "+12 +35 +47 +62 +51"
}

test "the first five bells outlast a reload, though no move was made" {
  tab = open_tab("/")
  shown = tower_readings(tab)
  tab.reload()
  expect tower_readings(tab) == shown
}

test "a second window on a first visit shows the same Wren, and cuts that one" {
  first = open_tab("/")
  fresh = cents(first)
  second = open_tab("/")
  expect readings(second) == readings(first)

  cut_rings(second, [1])
  for tab in [first, second] { expect cents(tab) == less_first_ring(tab, fresh) }
}

test "opening a window leaves a saved tower alone" {
  first = open_with(sample(trial_cuts))
  second = open_tab("/")
  first.reload()
  for tab in [first, second] {
    expect readings(tab) == "+26 +20 +30 +39 +24"
    expect tab.texts(css(".depth")) == List.filled(8, "1 cut")
  }
}

test "opening the page doesn't even rewrite a saved tower" {
  bells = Mold.all.map(mold => sample(trial_cuts, mold: mold))
  saved = "\{ \"bells\": {json.encode(bells)} }"
  tab = open_blank_tab()
  tab.store(:local, "bells", saved)
  tab.visit("/")
  expect readings(tab) == "+26 +20 +30 +39 +24"
  expect tab.stored(:local, "bells") == saved
}

test "the bells that replace a damaged save are kept, and so is its text" {
  tab = open_blank_tab()
  tab.store(:local, "bells", "nonsense")
  tab.visit("/")
  shown = tower_readings(tab)
  tab.reload()
  expect tower_readings(tab) == shown
  expect tab.stored(:local, "bells.unread") == "nonsense"
}

test "a damaged choice of bell and a damaged Mute cost nothing else" {
  tab = open_with(sample(trial_cuts))
  for key in ["mold", "muted"] { tab.store(:local, key, "nonsense", is_heard: false) }
  tab.reload()
  expect tab.texts(css("[aria-selected=true] .name")) == ["Wren"]
  expect readings(tab) == "+26 +20 +30 +39 +24" and not has_notice(tab)
  tab.click("Strike")
  expect sounds() == "0 rasps, 1 stroke"
}

test "an open window keeps its bells and their cuts when the save is lost" {
  tab = open_with(sample(trial_cuts))
  lose_save(tab, Loss.all[each(0..3)])
  expect readings(tab) == "+26 +20 +30 +39 +24"
  expect tab.stored_file("bells")?.text() == tab.stored(:local, "bells")
  tab.reload()
  expect readings(tab) == "+26 +20 +30 +39 +24"
}

test "a first visit goes on with the same bells when the browser won't save them" {
  tab = open_blank_tab()
  tab.set_storage_full(true)
  tab.visit("/")
  fresh = cents(tab)
  cut_rings(tab, [1, 1])
  expect cents(tab) == less_first_ring(tab, less_first_ring(tab, fresh))
  expect tab.stored(:local, "bells") is none

  // Once there's room, the next move saves it all.
  twice_cut = cents(tab)
  tab.set_storage_full(false)
  cut_rings(tab, [1])
  tab.reload()
  expect cents(tab) == less_first_ring(tab, twice_cut)
}

test "a window that couldn't save keeps its own bells, once another has saved different ones" {
  first = open_blank_tab()
  first.set_storage_full(true)
  first.visit("/")
  unsaved = cents(first)
  first.set_storage_full(false)
  second = open_tab("/")
  saved = cents(second)

  cut_rings(first, [1])
  second.reload()
  expect cents(first) == less_first_ring(first, unsaved) and cents(second) == saved
}

// The ways for a browser to have no tower that can be read.
table Loss | text: Str? {
  missing  | none
  garbled  | "nonsense"
  emptied  | `{"bells":[]}`
}

fn lose_save(tab: BrowserTab, loss: Loss) {
  tab.store_file("bells", loss.text?.bytes)
  tab.store(:local, "bells", loss.text)
}

type Step = open_window | reload | choose(Mold) | cut | ask | decline_recast | lose_save(Loss)

// Each step has a number, which picks the window that it's taken in.
type Visit = List<(u8, Step)> where it.size <= 8

test "a bell that's been shown changes only by a cut, in every window" (start: Loss, visit: Visit) {
  set_time_limit(120s)
  first = open_blank_tab()
  first.store(:local, "bells", start.text)
  first.visit("/")
  var tabs: List<BrowserTab> = [first]
  var on_lathe = Mold.wren, shown = Map<Mold, List<Int>>()
  shown[on_lathe] = cents(first)
  for (number, step) in visit {
    tab = tabs[number % tabs.size]
    match step {
      :open_window => tabs.push(open_tab("/"))
      :reload => tab.reload()
      :choose(mold) => {
        choose_bell(tab, mold.label)
        on_lathe = mold
      }
      :cut => {
        before = cents(tab)
        cut_rings(tab, [1])
        shown[on_lathe] = less_first_ring(tab, before)
      }
      :ask => tab.click("Ask the founder")
      :decline_recast => {
        tab.click("Recast")
        tab.click("Keep it")
      }
      :lose_save(loss) => lose_save(tab, loss)
    }

    expected = shown.get_or_insert(on_lathe, cents(tab))
    for open in tabs { expect cents(open) == expected }
  }
}
