// Which copy of the bells wins. This is the rule that guards a player's stars.
import ./progress { Standing }
import ./tower { Tower }

// The browser holds the save and its backup, and each window holds the bells that it shows.
pub type Holder = browser | window(standing: Standing, can_save: Bool)

// Whether `rival` takes the place of the copy that this holder has. A copy is none if it's missing
// or damaged.
pub fn wins(rival: read Tower?, held: read Tower?, holder: Holder) -> Bool {
  // Whole bells are never lost to a damaged copy, or to bells with fewer moves.
  claim if result {
    rival is some(next) and (held?.changes else 0) <= next.changes
  }

  next = rival else return false
  last = held else return true
  match holder {
    // A tie goes to the rival, so that the save and its backup end up alike.
    :browser => next.changes >= last.changes

    // It does here too, since these may be fresh bells in the place of lost ones.
    :window(:standing_in, _) => next.changes >= last.changes

    // Bells that have been checked keep a tie, and go on alone if they can't be saved.
    :window(:checked, can_save) => can_save and next.changes > last.changes
  }
}

// Whichever of the save and its backup has missed a move, the page opens with the other, and
// leaves that in both.
pub proof fn opening_undoes_no_change(earlier: Tower, later: Tower, can_save: Bool) {
  require earlier.changes < later.changes

  spec opening = Holder.window(:standing_in, can_save)
  claim wins(later, earlier, opening) and not wins(earlier, later, opening)
  claim wins(later, earlier, :browser) and not wins(earlier, later, :browser)
}

pub proof fn fresh_bells_replace_no_backup(seed: Int, backup: Tower, can_save: Bool) {
  claim wins(backup, Tower(seed), :window(:standing_in, can_save))
}
