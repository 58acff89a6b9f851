// Another window's work on the save. Open a second tab instead where a test is about what that
// window shows. A real tab is always heard at once, so these are for what a window misses, and
// older builds.
import json
import test_tabs { BrowserTab }
import ./molds { Mold }
import ./tower { Move, Tower, tower_in }

// The build before Undo doesn't record when a plan or a name changed.
pub type Build = current | before_undo

// The text that a window saves once it has made these moves on this save.
pub fn after_moves(save: Str?, moves: [Move], mold: Mold = :wren, build: Build = :current) -> Text {
  var tower = read_tower(save)
  for move in moves { expect tower.apply(tower.bell(mold), move) }
  match build {
    :current => json.encode(tower)
    :before_undo => "\{\"bells\":{json.encode(tower.bells)},\"changes\":{tower.changes}}"
  }
}

// Unless it's heard, the tab finds out only when it next reads the save, as if it had been asleep.
pub fn move_elsewhere(
  tab: BrowserTab,
  moves: [Move],
  mold: Mold = :wren,
  build: Build = :current,
  is_heard: Bool = false,
) {
  later = after_moves(tab.stored(:local, "bells"), moves, mold: mold, build: build)
  tab.store(:local, "bells", later, is_heard: is_heard)
}

// Another window recasts Wren, and the tab doesn't hear of it.
pub fn recast_elsewhere(tab: BrowserTab) {
  var tower = read_tower(tab.stored(:local, "bells"))
  expect tower.recast(tower.bell(:wren), 7)
  tab.store(:local, "bells", json.encode(tower), is_heard: false)
}

fn read_tower(save: Str?) -> Tower { tower_in(save) else panic("the bells are saved") }
