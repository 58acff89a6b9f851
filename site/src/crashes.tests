// A browser writes its local storage to disk only now and then, and if it's killed, it goes back to
// what it last wrote. test/crashes.mjs kills a real one.
import test_tabs { BrowserTab, css, open_blank_tab, open_tab, wait }
import ./molds { Mold }
import ./samples { good_plan, sample, trial_cuts }
import ./speaker { Speaker }
import ./visits {
  SilentSpeaker, choose_bell, cut_rings, hum_list, name_rings, no_plan, open_with, pencil_rings,
  pencilled, planned, readings, save_of, tower_readings,
}

with test_tabs, Speaker = SilentSpeaker {}

type Texts = Map<Text, Text?>

fn local_texts(tab: BrowserTab) -> Texts {
  Map.of(tab.stored_keys(:local), key => (key, tab.stored(:local, key)))
}

// Kills the browser in two seconds, and returns a blank tab of the next one.
fn kill(tabs: [BrowserTab], written: Texts) -> BrowserTab {
  wait(2s)
  for tab in tabs { tab.close() }

  next = open_blank_tab()
  for key in next.stored_keys(:local) { next.store(:local, key, none) }
  for key, text in written { next.store(:local, key, text) }
  next
}

test "the first five bells come back, though the browser had written nothing" {
  tab = open_tab("/")
  shown = tower_readings(tab)
  next = kill([tab], Map())
  next.visit("/")
  expect tower_readings(next) == shown
}

test "a backup that a closing tab left behind doesn't undo its last cut, and catches up" {
  tab = open_with(sample([4]))
  written = local_texts(tab)
  cut_rings(tab, [4])
  tab.store_file("bells", save_of(sample([4])).bytes)
  tab.reload()
  expect readings(tab) == "+12 +35 +47 +62 +51"

  next = kill([tab], written)
  next.visit("/")
  expect readings(next) == "+12 +35 +47 +62 +51"
}

test "if either the save or its backup is damaged, the other one is used" {
  tab = open_with(sample([4]))
  cut_rings(tab, [4])
  if each(true, false) {
    tab.store(:local, "bells", "nonsense", is_heard: false)
  } else {
    tab.store_file("bells", each<List<u8>>(['?'], [0xff]))
  }

  tab.reload()
  expect readings(tab) == "+12 +35 +47 +62 +51"
  expect tab.stored_file("bells")?.text() == tab.stored(:local, "bells")
}

test "full storage after a crash doesn't put the older save in its backup's place" {
  tab = open_with(sample([4]))
  written = local_texts(tab)
  cut_rings(tab, [4])

  next = kill([tab], written)
  next.set_storage_full(true)
  next.visit("/")
  expect readings(next) == "+12 +35 +47 +62 +51"
  next.set_storage_full(false)
  next.reload()
  expect readings(next) == "+12 +35 +47 +62 +51"
}

test "a bell's own plan outlasts a killed browser, and takes no metal" {
  tab = open_with(sample(trial_cuts))
  written = local_texts(tab)
  pencil_rings(tab, good_plan)
  choose_bell(tab, "Robin")
  expect pencilled(tab) == no_plan

  next = kill([tab], written)
  next.visit("/")
  expect readings(next) == "+26 +20 +30 +39 +24" and planned(next) == "0 0 0 0 0"
  expect pencilled(next) == "1 0 2 1 0 1 0 2"
}

test "what an Undo leaves outlasts a killed browser, whose disk had the undone change" {
  tab = open_with(sample(trial_cuts))
  pencil_rings(tab, [1, 3])
  written = local_texts(tab)
  tab.click("Undo")

  next = kill([tab], written)
  next.visit("/")
  expect pencilled(next) == "1 0 0 0 0 0 0 0" and planned(next) == "+26 +4 +30 +36 +24"
  expect next.is_disabled("Undo")
}

// This bell's tones, falls, first name, cuts, plan and figures, and every bell's stars.
fn survey(tab: BrowserTab, mold: Mold) -> List<Text> {
  choose_bell(tab, mold.label)
  var seen = tab.texts(css(".cents, .moved, .depth, .pencilled, .figure, .answer, .stars"))
  if tab.is_visible("Hang the bell") { seen.push(tab.value(hum_list)) }
  seen
}

type Act = cut | name | hang | recast | pencil | cut_plan

fn pencil_first_ring(tab: BrowserTab) {
  if tab.is_disabled("Pencil a cut from ring 1") { cut_rings(tab, [1]) }
  if tab.is_enabled("Pencil a cut from ring 1") { pencil_rings(tab, [1]) }
}

fn act_on(tab: BrowserTab, act: Act) {
  // All that can be done to a hung bell is to recast it.
  match if tab.is_visible("Hang the bell") { act } else { :recast } {
    :cut => tab.click("Cut ring 1")
    :name => name_rings(tab, [4])
    :hang => for label in ["Hang the bell", "Hang it anyway"] { tab.click(label) }
    :recast => for label in ["Recast", "Melt it down"] { tab.click(label) }
    :pencil => pencil_first_ring(tab)
    :cut_plan => {
      pencil_first_ring(tab)
      if tab.is_enabled("Cut the plan") { visits.cut_plan(tab) }
    }
  }
}

type Step = act(Act) | open_window | reload | write_to_disk | kill

// Each step has a number, which picks the window that it's taken in.
type Visit = List<(u8, Step)> where it.size <= 6

test "a killed browser comes back with the bell as it was" (
  mold: Mold,
  has_save: Bool,
  visit: Visit,
) {
  set_time_limit(120s)
  first = open_blank_tab()
  if has_save { first.store(:local, "tower", save_of(sample(trial_cuts))) }

  var written = local_texts(first), tabs: List<BrowserTab> = [first]
  first.visit("/")
  choose_bell(first, mold.label)
  for (number, step) in visit + [(0, :kill)] {
    tab = tabs[number % tabs.size]
    match step {
      :act(act) => act_on(tab, act)
      :open_window => tabs.push(open_tab("/"))
      :reload => tab.reload()
      :write_to_disk => written = local_texts(tab)
      :kill => {
        shown = survey(tab, mold)
        next = kill(tabs, written)
        next.visit("/")
        expect survey(next, mold) == shown
        tabs = [next]
      }
    }
  }
}
