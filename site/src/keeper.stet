// Keeps the save and its backup in step. A sync leaves the one that wins in both.
import ./backup { Backup }
import ./copies { Holder, wins }
import ./progress { Event, Progress }
import ./reader
import ./save
import ./tower { tower_in }

const overdue_after = 10s
const write_tries = 3
const pause_between_writes = 250ms

pub var progress = Progress.looking(0)

// A sync has been asked for since the backup last answered.
var is_sync_due = false

fn note(event: Event) { @progress = @progress.after(event) }

pub fn dismiss_notice() { note(:notice_dismissed) }

pub fn note_lost_save() { note(:save_lost) }

task look_for_bells { request_sync() }

// Requests that come while a sync is under way share the next one.
pub fn request_sync() {
  @is_sync_due = true
  watch_for_overdue()
  sync_while_due()
}

action watch_for_overdue() {
  skip if running

  await sleep(overdue_after)
  note(:overdue)
}

action sync_while_due() {
  skip if running

  while @is_sync_due {
    for _ in 0..write_tries {
      if await sync() { break }
      await sleep(pause_between_writes)
    }
  }
}

// The backup is read every time, since a window can't know what it has slept through. Returns false
// if the browser won't write it.
fn sync() -> Bool {
  kept = await reader.wait_for_backup(() => note(:refused))
  watch_for_overdue.stop()
  @is_sync_due = false

  // Whether the backup wins depends on how the bells stood before this answer.
  restore_if_backup_wins(kept)
  note(:answered)
  await write_if_save_wins(kept)
}

fn restore_if_backup_wins(kept: Str?) {
  backup = tower_in(kept) else return
  window = Holder.window(@progress.standing(), not save.has_failed)
  if backup == save.tower or not wins(backup, save.tower, window) { return }

  // It has to beat the save too, since a window that couldn't save hasn't heard of later ones.
  if wins(backup, tower_in(save.stored_text()), :browser) { save.restore(backup) }
}

// Returns false if the browser refuses the write.
fn write_if_save_wins(kept: Str?) -> Bool {
  // The browser doesn't hold the bells of a window that couldn't save, so there's nothing to copy.
  if save.has_failed { return true }

  text = save.stored_text() else return true
  if text == kept or not wins(tower_in(text), tower_in(kept), :browser) { return true }
  await Backup.write(text) is :written
}
