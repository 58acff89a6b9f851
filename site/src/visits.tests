// Steps that the page tests share.
import json
import test_tabs { BrowserTab, css, open_tab, wait }
import ./bell { Bell }
import ./molds { Mold }
import ./samples { sample }
import ./score { Wave }
import ./speaker { Speaker }
import ./tones { Tone }

pub data SilentSpeaker {}

pub SilentSpeaker is Speaker {
  fn play(self, _waves: [Wave]) {}
  fn scrape(self, _seconds: F64) {}
  fn hush(self) {}
}

// All that the speaker has been asked for so far.
pub fn sounds() -> Text {
  rasps = Speaker.scrape.calls.size.with_noun("rasp", "rasps")
  "{rasps}, {Speaker.play.calls.size.with_noun("stroke", "strokes")}"
}

// A save for a test to start from, which has this bell and uncut samples. It counts no changes, so
// it can't pass for another window's later save. elsewhere.tests makes those.
pub fn save_of(bell: Bell) -> Text {
  bells = Mold.all.map(mold => if mold == bell.mold { bell } else { sample([], mold: mold) })
  "\{\"bells\":{json.encode(bells)}}"
}

// Opens the page with this bell on the lathe.
pub fn open_with(bell: Bell) -> BrowserTab {
  tab = open_tab("/")
  tab.store_file("bells", none)
  tab.store(:local, "bells", save_of(bell))
  tab.store(:local, "mold", json.encode(bell.mold))
  tab.reload()
  tab
}

pub fn cut_rings(tab: BrowserTab, numbers: [Int]) {
  for number in numbers {
    tab.click("Choose ring {number}")
    tab.click("Cut ring {number}")
    wait(1s)
  }
}

pub fn pencil_rings(tab: BrowserTab, numbers: [Int]) {
  for number in numbers { tab.click("Pencil a cut from ring {number}") }
}

pub fn cut_plan(tab: BrowserTab) {
  for label in ["Cut the plan", "Take the metal"] { tab.click(label) }
  wait(1s)
}

// Each ring's pencilled cuts, from the crown down.
pub fn pencilled(tab: BrowserTab) -> Text { tab.texts(css(".pencilled")).join(" ") }

pub const no_plan = "0 0 0 0 0 0 0 0"

pub const hum_list = "The ring that governs the hum"

pub fn name_rings(tab: BrowserTab, numbers: [Int]) {
  for i, number in numbers {
    tab.type("The ring that governs the {Tone.all[i].name}", "{number}")
  }
}

// The ring that's named for each tone, or 0.
pub fn names(tab: BrowserTab) -> Text {
  Tone.all.map(tone => tab.value("The ring that governs the {tone.name}")).join(" ")
}

pub const no_names = "0 0 0 0 0"

pub fn choose_bell(tab: BrowserTab, name: Str) { tab.click(css(".name", text: name)) }

pub fn chosen_ring(tab: BrowserTab) -> Text {
  tab.texts(css(".ring[aria-pressed=true] b")).join(" ")
}

pub fn readings(tab: BrowserTab) -> Text { tab.texts(css(".cents")).join(" ") }

// The figures that the gauges give for the plan.
pub fn planned(tab: BrowserTab) -> Text { tab.texts(css(".gauge .planned")).join(" ") }

// Visits each bell in turn, without making a move.
pub fn tower_readings(tab: BrowserTab) -> List<Text> {
  Mold.all.map(mold => {
    choose_bell(tab, mold.label)
    readings(tab)
  })
}

pub fn has_notice(tab: BrowserTab) -> Bool {
  tab.is_visible(
    "Your saved bells couldn't be checked. These may not be your latest, and moves made now may replace them."
  )
}
