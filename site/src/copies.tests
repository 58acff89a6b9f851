import json
import ./samples { sample }
import ./tower { tower_in }
import ./visits { save_of }

fn uncut() -> Tower { json.decode<Tower>(save_of(sample([]))) }

// Each of these towers has had one change.
fn with_cut(ring: Int) -> Tower {
  var tower = uncut()
  expect tower.apply(sample([]), :cut(ring))
  tower
}

test "fewer changes never win, and whether a tie or more changes do depends on the holder" {
  (holder, wins_tie, wins_with_more) = each<(Holder, Bool, Bool)>(
    (:browser, true, true),
    (:window(:standing_in, true), true, true),
    (:window(:standing_in, false), true, true),
    (:window(:checked, true), false, true),
    (:window(:checked, false), false, false),
  )
  expect not wins(uncut(), with_cut(0), holder)
  expect wins(with_cut(1), with_cut(0), holder) == wins_tie
  expect wins(with_cut(0), uncut(), holder) == wins_with_more
}

test "a copy that's missing or damaged loses to any whole one, and never wins" {
  lost = tower_in(each<Text?>(none, "nonsense"))
  expect wins(uncut(), lost, :browser)
  expect not wins(lost, uncut(), :browser) and not wins(lost, lost, :browser)
}
