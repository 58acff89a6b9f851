import test_tabs { css, wait }
import ./samples { sample, true_cuts }
import ./speaker { Speaker }
import ./visits { SilentSpeaker, open_with }

with test_tabs, Speaker = SilentSpeaker {}

// The prime of each bell that has sounded, in whole hertz.
fn tune() -> Text {
  Speaker.play.calls.map(call => call.args.waves[2].hertz.to_fixed(0)).join(" ")
}

test "the chime is rung on the bells as they are" {
  // Curlew is true, at 392, and each of the others is 43 cents sharp.
  tab = open_with(sample(true_cuts, mold: :curlew))
  tab.click("Ring the chime")
  expect tab.texts(css(".rung + .name")) == ["Curlew"]
  wait(30s)
  expect tune() == "392 506 451 301 392 451 506 392 506 392 451 301 301 451 506 392 201 201 201"
  expect tab.is_visible("Ring the chime")
}

test "the chime stops when it's told to, or when the player goes back to work" {
  (button, sounds) = each(("Stop the chime", 2), ("Strike", 3), ("Cut ring 1", 3))
  tab = open_with(sample([]))
  tab.click("Ring the chime")
  wait(1s)
  tab.click(button)
  wait(30s)
  expect Speaker.play.calls.size == sounds
}
