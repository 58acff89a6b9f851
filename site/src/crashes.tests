// A browser writes its local storage to disk only now and then, and if it's killed, it goes back to
// what it last wrote. test/crashes.mjs kills a real one.
import test_tabs { BrowserTab, css, open_blank_tab, open_tab, wait }
import ./molds { Mold }
import ./samples { sample, trial_cuts }
import ./speaker { Speaker }
import ./visits { SilentSpeaker, choose_bell, name_rings, readings, save_of }

with test_tabs, Speaker = SilentSpeaker {}

type Texts = Map<Text, Text?>

fn local_texts(tab: BrowserTab) -> Texts {
  Map.of(tab.stored_keys(:local), key => (key, tab.stored(:local, key)))
}

// Kills the browser in two seconds, and returns a blank tab of the next one.
fn kill(tabs: [BrowserTab], written: Texts) -> BrowserTab {
  wait(2s)
  for tab in tabs { tab.close() }

  next = open_blank_tab()
  for key in next.stored_keys(:local) { next.store(:local, key, none) }
  for key, text in written { next.store(:local, key, text) }
  next
}

// Each bell's tones, cuts, figures, first name and stars.
fn survey(tab: BrowserTab) -> List<Text> {
  Mold.all.map(mold => {
    choose_bell(tab, mold.label)
    name = if tab.is_visible("Hang the bell") {
      tab.value("The ring that governs the hum")
    } else {
      ""
    }

    "{readings(tab)} {name} {tab.texts(css(".depth, .figure, .answer, .stars")).join(" ")}"
  })
}

type Act = cut | name | hang | recast

fn act_on(tab: BrowserTab, mold: Mold, act: Act) {
  choose_bell(tab, mold.label)

  // All that can be done to a hung bell is to recast it.
  match if tab.is_visible("Hang the bell") { act } else { :recast } {
    :cut => tab.click("Cut ring 1")
    :name => name_rings(tab, [4])
    :hang => for label in ["Hang the bell", "Hang it anyway"] { tab.click(label) }
    :recast => for label in ["Recast", "Melt it down"] { tab.click(label) }
  }
}

type Step = act(Mold, Act) | open_window | reload | write_to_disk | kill

// Each step has a number, which picks the window that it's taken in.
type Visit = List<(u8, Step)> where it.size <= 6

test "a killed browser comes back with the bells as they were" (has_save: Bool, visit: Visit) {
  set_time_limit(120s)
  first = open_blank_tab()
  if has_save { first.store(:local, "tower", save_of(sample(trial_cuts))) }

  var written = local_texts(first), tabs: List<BrowserTab> = [first]
  first.visit("/")
  for (number, step) in visit + [(0, :kill)] {
    tab = tabs[number % tabs.size]
    match step {
      :act(mold, act) => act_on(tab, mold, act)
      :open_window => tabs.push(open_tab("/"))
      :reload => tab.reload()
      :write_to_disk => written = local_texts(tab)
      :kill => {
        shown = survey(tab)
        next = kill(tabs, written)
        next.visit("/")
        expect survey(next) == shown
        tabs = [next]
      }
    }
  }
}
