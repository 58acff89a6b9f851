import json
import test_tabs { BrowserTab, css }
import ./casting { Casting, Response }
import ./molds { Mold }
import ./samples { sample }
import ./speaker { Speaker }
import ./visits { SilentSpeaker, cut_rings, name_rings, open_with, readings }

with Speaker = SilentSpeaker {}

// It sounds as the sample bell does, and has its figures for ring 4. Every other row differs, and
// so do four of the governors, and the spare metal on every ring.
const impostor = Casting {
  spare: [3, 2, 1, 1, 2, 1, 3, 2],
  responses: [
    Response { governor: 3, lead: 20, pulls: [4, 0, 12, 0, 0, 8, 0, 0] },
    Response { governor: 1, lead: 15, pulls: [0, 0, 9, 4, 0, 0, 0, 0] },
    Response { governor: 4, lead: 19, pulls: [0, 0, 0, 0, 0, 0, 3, 0] },
    Response { governor: 6, lead: 17, pulls: [0, 0, 0, 0, 0, 11, 0, 0] },
    Response { governor: 7, lead: 21, pulls: [3, 0, 0, 0, 0, 0, 0, 0] },
  ],
}

// Each screen on the way to hanging a bell, up to the dialog that asks. It tries the pencil on
// every ring.
fn pry(tab: BrowserTab, names: [Int]) -> List<Text> {
  var screens = List<Text>()
  for number in 1..=ring_count {
    tab.press("{number}")
    screens.push(tab.screen())
    tab.press("p")
    screens.push(tab.screen())
  }

  name_rings(tab, names)
  screens.push(tab.screen())
  tab.click("Hang the bell")
  screens + [tab.screen()]
}

test "an impostor can't be told from the sample bell until it's hung" with test_tabs {
  var screens = List<List<Text>>(), stars = List<Text>()
  for bell in [sample([]), sample([], casting: impostor)] {
    tab = open_with(bell)

    // The second cut takes more than the impostor's spare metal, and just all of the sample's.
    cut_rings(tab, [4, 4])
    screens.push(pry(tab, [4, 1, 3, 8, 6]))
    tab.click("Hang it anyway")
    stars += tab.texts(css(".stars"))
    tab.close()
  }

  expect screens[0] == screens[1]
  expect stars == ["★☆☆", "☆☆☆"]
}

// Each of these rings takes the metal, the figures and the tone of the one before it.
fn rotated(casting: Casting, rings: [Int]) -> Casting {
  var twin = casting
  for i, from in rings {
    to = rings[(i + 1) % rings.size]
    twin.spare[to] = casting.spare[from]
    for tone, response in casting.responses {
      twin.responses[tone].pulls[to] = response.pulls[from]
      if response.governor == from { twin.responses[tone].governor = to }
    }
  }

  twin
}

test "swapping a bell's uncut rings changes nothing on the screen" with test_tabs {
  mold = Mold.all[each(0..5)]
  cuts = each(List<Int>(), [7, 2, 2, 5])
  uncut = List.filled_by(ring_count, ring => ring).filter(ring => not cuts.has(ring + 1))
  made = mold.cast(cuts.size)
  screens = [made, rotated(made, uncut)].map(casting => {
    tab = open_with(sample(cuts, mold: mold, casting: casting))
    seen = pry(tab, Tone.all.map(tone => made.governor(tone) + 1))
    tab.close()
    seen
  })

  expect screens[0] == screens[1]
}

test "a save that calls an uncut ring the last one cut doesn't show its figures" with test_tabs {
  saved = json.encode(sample([4])).replace(`"last_cut":3`, `"last_cut":0`)
  tab = open_with(json.decode<Bell>(saved))
  expect readings(tab) == "+32 +39 +47 +62 +51"
  expect tab.texts(css(".moved")) == List.filled(5, "")
}

test "nor does one that has an uncut ring in the last plan that was cut" with test_tabs {
  saved = json.encode(sample([4])).replace(`"last_cut":3`, `"last_cut":null`)
  tab = open_with(json.decode<Bell>(saved.replace(`"last_plan":[0,0,0,0`, `"last_plan":[1,0,0,1`)))
  expect tab.texts(css(".moved")) == ["fell 20", "fell 4", "", "", ""]
}
