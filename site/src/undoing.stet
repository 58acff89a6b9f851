// The rules of Undo that take more than one move to state. Nothing here runs in the page.
import ./bell { Bell, Marks }
import ./history { History }
import ./molds { Mold }
import ./tower { Move, Tower }

// The saved tower, and one window's history of one of its bells.
pub data Bench { tower: Tower, history: History }

spec fn Bench.bell(self) -> Bell { @history.bell_in(@tower) }

spec fn Bench.pile(self) -> [Marks] { @history.pile(@tower) }

// The count of changes hasn't gone back since the window's last move.
spec fn Bench.is_in_order(self) -> Bool { @history.left_at <= @tower.changes }

// This and `after_undo` do as moves.stet and undo.stet do.
pub fn Bench.after(self, seen: Bell, move: Move) -> Bench {
  var next = copy self
  if next.tower.apply(seen, move) { next.history.note(@tower, move, next.tower) }
  next
}

pub fn Bench.after_undo(self, seen: Bell) -> Bench {
  marks = @history.latest(@tower) else return self
  @after(seen, :restore(marks, @history.left_at))
}

// A change goes on top of the pile. A move that leaves the plan and names alone is looked past.
// Each `returns` leaves out only a move that overflows the tower's count.
pub proof fn each_change_is_remembered(bench: Bench, move: Move) {
  require bench.is_in_order() and move is not :restore(_, _)
  claim if bench.after(bench.bell(), move) returns next {
    next.is_in_order()
      and next.pile()
        == if next.bell().marks() == bench.bell().marks() {
          bench.pile()
        } else if move is :cut(_) | :cut_plan | :hang {
          []
        } else {
          bench.pile() + [bench.bell().marks()]
        }
  }
}

pub proof fn a_slip_can_be_undone(bench: Bench, move: Move) {
  require move is :name(_, _) | :pencil(_) | :rub_out(_) | :rub_out_plan
  claim if bench.after(bench.bell(), move) returns slipped {
    slipped.bell().marks() == bench.bell().marks()
      or slipped.history.latest(slipped.tower) == some(bench.bell().marks())
  }
}

pub proof fn each_undo_goes_one_change_back(bench: Bench) {
  require bench.is_in_order()
  claim if bench.after_undo(bench.bell()) returns next {
    if bench.pile().last() is some(marks) and bench.bell().can_restore(marks) {
      bench.history.latest(bench.tower) == some(marks)
        and next.is_in_order()
        and next.bell().marks() == marks
        and next.pile() == bench.pile()[..bench.pile().size - 1]
        and next.tower.changes == bench.tower.changes + 1
    } else {
      bench.history.latest(bench.tower) is none and next.tower == bench.tower
    }
  }
}

// This holds whatever the window remembers, and whichever bell it saw.
pub proof fn an_undo_does_no_harm(bench: Bench, seen: Bell, mold: Mold) {
  spec before = bench.tower.bell(mold)
  claim if bench.after_undo(seen) returns next {
    next.tower.bell(mold).depths == before.depths
      and next.tower.bell(mold).cast_as() == before.cast_as()
      and next.tower.bell(mold).is_hung == before.is_hung
      and if before != seen or before.is_hung { next.tower.bell(mold) == before }
  }
}

// A move that the history isn't told of, as in another window.
pub fn after_move(take tower: Tower, seen: Bell, move: Move) -> Tower {
  _ = tower.apply(seen, move)
  tower
}

pub fn after_recast(take tower: Tower, seen: Bell, seed: Int) -> Tower {
  _ = tower.recast(seen, seed)
  tower
}

spec fn Bench.is_overtaken_in(self, tower: Tower) -> Bool {
  tower.is_marked_since(@bell().mold, @history.left_at)
}

// Another window's change or a recast leaves nothing to undo, and no later one brings it back.
pub proof fn no_undo_reaches_past_another_window(bench: Bench, seen: Bell, move: Move, seed: Int) {
  require bench.is_in_order()

  spec was_overtaken = bench.is_overtaken_in(bench.tower)
  claim if was_overtaken { bench.pile().is_empty() }
  claim if after_move(bench.tower, seen, move) returns moved {
    if was_overtaken or bench.history.bell_in(moved).marks() != bench.bell().marks() {
      bench.is_overtaken_in(moved)
    }
  }

  claim if after_recast(bench.tower, seen, seed) returns recast {
    if was_overtaken or seen == bench.bell() { bench.is_overtaken_in(recast) }
  }
}

pub proof fn each_bell_has_its_own_pile(bench: Bench, seen: Bell, move: Move, seed: Int) {
  require seen.mold != bench.bell().mold
  claim if after_move(bench.tower, seen, move) returns moved {
    bench.history.pile(moved) == bench.pile()
  }

  claim if after_recast(bench.tower, seen, seed) returns recast {
    bench.history.pile(recast) == bench.pile()
  }
}
