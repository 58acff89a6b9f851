// The five bells of the clock tower, which are all that the page saves of the game.
import json { Json }
import ./bell { Bell, Marks }
import ./casting { Ring, max_depth, ring_count }
import ./molds { Mold }
import ./tones { Tone }

// Everything that the player can do to a bell, short of melting it down.
pub type Move =
  | cut(Ring)
  | name(tone: Tone, ring: Ring?)
  | hang
  | pencil(Ring)
  | rub_out(Ring)
  | rub_out_plan
  | cut_plan
  | restore(marks: Marks, since: Size)

const bell_count = 5

// `changes` counts the moves and recasts, which tells the later of two saves. `marked_at` has that
// count at each bell's latest change of plan or names, since a window that's asleep may miss both a
// change and its undoing.
pub type Tower {
  pub readonly bells: List<Bell>,
  pub readonly changes: Size = 0,
  marked_at: [Size; bell_count] = [0; bell_count],
}
  claim @bells.size == Mold.all.size
  claim every i in 0..@bells.size { Int(@bells[i].mold) == i }

pub Tower is Json

pub fn Tower.new(seed: Int) -> Tower {
  claim every mold: Mold { result.bell(mold) == Bell(mold, mold.cast(seed)) }
  claim result.changes == 0

  Tower { bells: Mold.all.map(mold => Bell(mold, mold.cast(seed))) }
}

pub fn Tower.bell(self, mold: Mold) -> Bell {
  claim result.mold == mold

  @bells[Int(mold)]
}

// Whether a bell has been recast, or had its plan or names changed, since the count was `changes`.
pub fn Tower.is_marked_since(self, mold: Mold, changes: Size) -> Bool {
  @marked_at[Int(mold)] > changes
}

// `seen` is the bell as the player saw it, which another window may have changed since. Returns
// false if the move is refused.
pub fn Tower.apply(edit self, seen: Bell, move: Move) -> Bool {
  spec mold = seen.mold

  // A move is made just when it's allowed. A refusal changes nothing, and no other bell changes.
  claim result == old @allows(seen, move)
  claim result or self == old self
  claim every other: Mold { other == mold or @bell(other) == old @bell(other) }

  // This is what a move does to each part of its bell.
  claim if result { @bell(mold).cast_as() == seen.cast_as() }
  claim if result {
    every ring: Ring { @bell(mold).depths[ring] == depth_after(seen, move, ring) }
  }

  claim if result {
    every ring: Ring { @bell(mold).plan[ring] == plan_after(seen, move, ring) }
  }

  claim if result {
    every tone: Tone { @bell(mold).guess(tone) == name_after(seen, move, tone) }
  }

  claim if result { @bell(mold).is_hung == (move == :hang) }

  // So no move raises a tone, and the pencil leaves even the latest fall alone.
  claim if result {
    every tone: Tone { @bell(mold).cents(tone) <= seen.cents(tone) }
  }

  claim if result and move is :pencil(_) | :rub_out(_) | :rub_out_plan {
    @bell(mold).is_same_but_for_plan(seen)
  }

  // The tower counts each move, and notes just those that change a plan or names.
  claim @changes == old @changes + Int(result)
  claim every other: Mold, count: Size {
    @is_marked_since(other, count)
      == if @bell(other).marks() != old @bell(other).marks() {
        count < @changes
      } else {
        old @is_marked_since(other, count)
      }
  }

  if move is :restore(_, since) and @is_marked_since(seen.mold, since) { return false }
  edit bell = @bells[Int(seen.mold)]
  if bell != seen { return false }
  is_done = match move {
    :cut(ring) => bell.cut(ring)
    :name(tone, ring) => bell.name(tone, ring)
    :hang => bell.hang()
    :pencil(ring) => bell.pencil(ring)
    :rub_out(ring) => bell.rub_out(ring)
    :rub_out_plan => bell.rub_out_plan()
    :cut_plan => bell.cut_plan()
    :restore(marks, _) => bell.restore(marks)
  }

  if is_done { @changes += 1 }
  if bell.marks() != seen.marks() { @marked_at[Int(seen.mold)] = @changes }
  is_done
}

// A move is only for the very bell that the player saw, and only until it's hung.
spec fn Tower.allows(self, seen: Bell, move: Move) -> Bool {
  @bell(seen.mold) == seen and not seen.is_hung and match move {
    :cut(ring) => seen.depths[ring] < max_depth
    :pencil(ring) => seen.depths[ring] > 0 and seen.depths[ring] + seen.plan[ring] < max_depth
    :rub_out(ring) => seen.plan[ring] > 0
    :rub_out_plan | :cut_plan => seen.has_plan()
    :restore(marks, since) => seen.can_restore(marks) and not @is_marked_since(seen.mold, since)
    :name(_, _) | :hang => true
  }
}

// Only cutting takes metal, and nothing puts it back.
spec fn depth_after(bell: Bell, move: Move, ring: Ring) -> Int {
  match move {
    :cut(shaved) if shaved == ring => bell.depths[ring] + 1
    :cut_plan => bell.depths[ring] + bell.plan[ring]
    else => bell.depths[ring]
  }
}

spec fn plan_after(bell: Bell, move: Move, ring: Ring) -> Int {
  match move {
    :pencil(marked) if marked == ring => bell.plan[ring] + 1
    :rub_out(marked) | :cut(marked) if marked == ring => max(0, bell.plan[ring] - 1)
    :rub_out_plan | :cut_plan | :hang => 0
    :restore(marks, _) => marks.plan[ring]
    else => bell.plan[ring]
  }
}

// Only naming or an Undo changes a name.
spec fn name_after(bell: Bell, move: Move, tone: Tone) -> Ring? {
  match move {
    :name(named, ring) if named == tone => ring
    :restore(marks, _) => marks.guesses[Int(tone)]
    else => bell.guess(tone)
  }
}

// Melts a bell down and casts another in its mold. That's no undo, since the rings are all new.
// Returns false if the bell is no longer as the player saw it.
pub fn Tower.recast(edit self, seen: Bell, seed: Int) -> Bool {
  claim every other: Mold { old @bell(other) == seen or @bell(other) == old @bell(other) }
  claim result == (old @bell(seen.mold) == seen)
  claim if result { @bell(seen.mold) == Bell(seen.mold, seen.mold.cast(seed)) }
  claim @changes == old @changes + Int(result)

  mold = seen.mold
  if @bell(mold) != seen { return false }
  @bells[Int(mold)] = Bell(mold, mold.cast(seed))
  @changes += 1
  @marked_at[Int(mold)] = @changes
  true
}

// What a save or a backup holds. It's none if that's missing or damaged.
pub fn tower_in(text: Str?) -> Tower? { json.try_decode<Tower>(try text) }

// The smallest bell that's still to be hung.
pub fn Tower.next_to_tune(self) -> Mold? {
  claim (result is none) == every mold: Mold { @bell(mold).is_hung }
  claim if result is some(next) {
    not @bell(next).is_hung and every i in 0..Int(next) { @bells[i].is_hung }
  }

  @bells.first_where(bell => not bell.is_hung)?.mold
}
