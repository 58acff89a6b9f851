// The tower in the browser's local storage, which every window shares.
import storage
import ./bell { Bell }
import ./keeper
import ./reader
import ./tower { Move, Tower }
import ./undo

const save_key = "bells"

// Older builds saved here. They'd drop the count of changes, so they can't share the newer save.
const older_key = "tower"
live older_slot = storage.slot<Tower?>(older_key, none)

// The slot gives this while the browser has no tower that can be read.
var stand_in = @older_slot.value else Tower(new_seed())
live slot = storage.slot(save_key, @stand_in, on.outside_change: report_outside_change())

// The bells that this window has.
pub live tower = @slot.value

// Whether the browser refused this window's latest save. If so, the window goes on alone.
pub live has_failed = @slot.has_failed

// What the browser holds at this moment, which this window may not have heard of.
pub fn stored_text() -> Text? { Storage.get(:local, save_key) }

// Hears of any change that this window has slept through.
pub fn catch_up() { @slot.read_again() }

// Returns the tower that the move was tried on, and whether it was made.
pub fn apply(seen: Bell, move: Move) -> (Tower, Bool) {
  @slot.change(it => (copy it, it.apply(seen, move)))
}

pub fn recast(seen: Bell) -> Bool {
  seed = new_seed()
  @slot.change(it => it.recast(seen, seed))
}

pub fn restore(backup: Tower) {
  @slot.set(backup)
  undo.forget_stale_histories()
}

fn new_seed() -> Int { Random.below(1 << 40) }

// Another window has saved, or the save has been lost.
fn report_outside_change() {
  undo.forget_stale_histories()
  reader.start_over()
  if @slot.found is none { keeper.note_lost_save() }
}

// Bells are the player's once they're shown, so they're saved without waiting for a move, and again
// if the save is lost.
task keep_saved {
  run while keeper.progress.shows_bells()
  restart on @slot.found, @slot.is_unreadable, @slot.has_failed, keeper.progress.standing()

  @stand_in = @tower
  catch_up()
  if @slot.is_unreadable { set_damaged_save_aside() }
  if @slot.found is none { @slot.set(@stand_in) }

  // If this stayed, it would come back in place of a lost save, and undo the moves since.
  if @older_slot.value is not none and not @slot.has_failed {
    _ = Storage.set(:local, older_key, none)
  }

  keeper.request_sync()
}

// A slot won't save its stand-in over text that it can't read. This moves the text to where the
// slot would put it at the first move.
fn set_damaged_save_aside() {
  is_copied = Storage.set(:local, "{save_key}.unread", stored_text())
  if is_copied { _ = Storage.set(:local, save_key, none) }
}
