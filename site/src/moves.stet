// Makes the player's moves on the saved bells, and tells when another window got there first.
import ./bell { Bell }
import ./casting { Ring }
import ./foundry
import ./save
import ./tones { Tone }
import ./tower { Move }
import ./undo

// A bell as another window left it, if that stopped the last move in this one.
var overtaken: Bell? = none

pub live is_overtaken = @overtaken == foundry.bell

pub fn forget_overtaking() { @overtaken = none }

// `seen` is the bell as the player saw it. Returns false if the move is refused.
pub fn apply(seen: Bell, move: Move) -> Bool {
  (before, is_done) = save.apply(seen, move)
  if is_done { undo.remember(seen, move, before) }
  note_outcome(seen, is_done)
  is_done
}

pub fn recast(seen: Bell) -> Bool {
  is_done = save.recast(seen)
  note_outcome(seen, is_done)
  is_done
}

fn note_outcome(seen: Bell, is_done: Bool) {
  latest = save.tower.bell(seen.mold)
  @overtaken = if is_done or latest == seen { none } else { latest }
}

pub fn name(tone: Tone, ring: Ring?) { _ = apply(foundry.bell, :name(tone, ring)) }

pub fn pencil(ring: Ring) { _ = apply(foundry.bell, :pencil(ring)) }

pub fn rub_out(ring: Ring) { _ = apply(foundry.bell, :rub_out(ring)) }

pub fn rub_out_plan() { _ = apply(foundry.bell, :rub_out_plan) }
