// What one window can undo on one bell.
import ./bell { Bell, Marks }
import ./tower { Move, Tower }

// `left` is the bell as this window last left it, and `left_at` is the tower's count of changes
// then. `earlier` has the plan and names from before each change, with the latest last.
pub type History { left: Bell, pub readonly left_at: Size = 0, earlier: List<Marks> = [] }

pub fn History.new(take bell: Bell) -> History { History { left: bell } }

// Whether the bell's plan and names are still this window's work. Older builds don't say when they
// change them, so the bell itself is compared too.
pub fn History.is_current(self, tower: Tower) -> Bool {
  bell = tower.bell(@left.mold)
  not tower.is_marked_since(@left.mold, @left_at)
    and bell.is_cast_like(@left)
    and bell.marks() == @left.marks()
}

pub spec fn History.bell_in(self, tower: Tower) -> Bell { tower.bell(@left.mold) }

// All that the window could go back through, if each plan still fits.
pub spec fn History.pile(self, tower: Tower) -> [Marks] {
  if @is_current(tower) { @earlier } else { [] }
}

// What an Undo would put back, if there's anything that it can.
pub fn History.latest(self, tower: Tower) -> Marks? {
  marks = try @earlier.last()
  if @is_current(tower) and tower.bell(@left.mold).can_restore(marks) { marks } else { none }
}

// Notes a move that this window has made on the bell.
pub fn History.note(edit self, before: Tower, move: Move, after: Tower) {
  if not @is_current(before) { @earlier.clear() }

  marks = before.bell(@left.mold).marks()
  @left = after.bell(@left.mold)
  @left_at = after.changes
  match move {
    :restore(_, _) => _ = @earlier.pop()
    _ if @left.marks() == marks => {}
    :name(_, _) | :pencil(_) | :rub_out(_) | :rub_out_plan => @earlier.push(marks)

    // These can't be undone, so nor can anything before them.
    :cut(_) | :cut_plan | :hang => @earlier.clear()
  }
}
