// Keeps the save and its backup in step.
import ./backup { Backup }
import ./save
import ./tower { may_replace, tower_in }

const backup_tries = 3
const retry_time = 250ms
const longest_wait = 10s
const damaged_after = 30s

// After a crash the save may be behind its backup, so until that's been read, no bell is shown or
// saved. But a browser that won't give the backup mustn't stop the game.
pub var is_ready = false

// This is false again once the save is lost, since the bells that stand in for it may be stale.
pub var is_backup_read = false

// The save has changed since it was last compared with its backup.
var is_backup_due = true

// The player is told while the backup is refused or overdue.
var is_backup_withheld = false
var is_notice_dismissed = false
pub live shows_notice = @is_ready and @is_backup_withheld and not @is_notice_dismissed

// How often the save has been lost, or changed by another window.
var outside_changes = 0

// This adds up the pauses between failed reads of the backup's file. The clock would also count the
// time that the window slept, when the file may have been fine.
var unreadable_for = 0s

pub fn note_outside_change(is_lost: Bool = false) {
  @outside_changes += 1

  // The other window may have written a new file.
  @unreadable_for = 0s
  if is_lost { @is_backup_read = false }
}

pub fn dismiss_notice() { @is_notice_dismissed = true }

task look_for_bells { check_backup() }

pub fn check_backup() {
  @is_backup_due = true
  limit_wait()
  keep_backup()
}

action limit_wait() {
  skip if running

  await sleep(longest_wait)
  @is_backup_withheld = true
  @is_ready = true
}

action keep_backup() {
  skip if running

  while @is_backup_due {
    for _ in 0..backup_tries {
      if await back_up() { break }
      await sleep(retry_time)
    }
  }
}

// Leaves the later of the save and its backup in both. The backup is read every time, since a
// window can't know what it has slept through. Returns false if the browser won't write it.
fn back_up() -> Bool {
  kept = await read_backup()
  restore_tower(kept)
  limit_wait.stop()
  @is_ready = true
  @is_backup_read = true
  @is_backup_due = false
  @is_backup_withheld = false
  @is_notice_dismissed = false

  text = save.stored_text() else return true
  if save.has_failed or text == kept or not may_replace(text, kept) { return true }
  await Backup.write(text) is :written
}

// Keeps asking until the browser says what the backup holds, or its file counts as damaged.
fn read_backup() -> Text? {
  var refusals = 0
  loop {
    changes_before = @outside_changes
    answer = await Backup.read()

    // If this window slept while it waited, the answer may be out of date.
    save.catch_up()
    if @outside_changes != changes_before { continue }
    if answer is not :unreadable { @unreadable_for = 0s }
    if answer is :found(text) { return text }
    if answer is :missing or @unreadable_for >= damaged_after { return none }

    refusals += 1
    @is_backup_withheld = true
    if refusals == backup_tries { @is_ready = true }
    pause = min(retry_time * refusals, damaged_after - @unreadable_for)
    if answer is :unreadable { @unreadable_for += pause }
    await sleep(pause)
  }
}

fn restore_tower(kept: Str?) {
  backup = tower_in(kept) else return
  if not save.tower.yields_to(backup) { return }

  // Bells that aren't standing in for lost ones win a tie, and go on alone if they can't be saved.
  if @is_backup_read and (backup.changes == save.tower.changes or save.has_failed) { return }

  // A window that couldn't save hasn't heard of what other windows have saved since.
  if not may_replace(kept, save.stored_text()) { return }
  save.restore(backup)
}
