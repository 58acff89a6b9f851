// What this window can undo. None of it is saved.
import ./bell { Bell }
import ./foundry
import ./history { History }
import ./molds { Mold }
import ./moves
import ./save
import ./tower { Move, Tower }

var histories = Map<Mold, History>()

pub live is_possible = @histories.get(foundry.bell.mold)?.latest(save.tower) is not none

// Takes back the latest change to the plan or names of the bell on the lathe.
pub fn take_back() {
  history = @histories.get(foundry.bell.mold) else return
  marks = history.latest(save.tower) else return
  _ = moves.apply(foundry.bell, :restore(marks, history.left_at))
}

// Notes a move that this window has just made on the tower `before`.
pub fn remember(seen: Bell, move: Move, before: Tower) {
  after = copy save.tower
  @histories.get_or_insert(seen.mold, History(seen)).note(before, move, after)
}

pub fn forget_stale_histories() {
  @histories.retain((_, history) => history.is_current(save.tower))
}
