// Gets an answer about the backup from a browser that may refuse, or fail to read its file.
import ./backup { Backup }
import ./save

// Each pause between tries is this much longer than the last.
const pause_step = 250ms
const damaged_after = 30s

// This adds up the pauses between failed reads of the file. The clock would also count the time
// that the window slept, when the file may have been fine.
var unreadable_for = 0s

// The read that's under way began before the latest outside change.
var is_read_stale = false

// Another window may have written a new file, so nothing that's known of the last one counts.
pub fn start_over() {
  @unreadable_for = 0s
  @is_read_stale = true
}

// Keeps asking until the browser says what the backup holds. That's none if it's missing, or its
// file counts as damaged.
pub fn wait_for_backup(on_refusal: fn()) -> Text? {
  var refusals = 0
  loop {
    @is_read_stale = false
    answer = await Backup.read()

    // The window may have slept while it waited.
    save.catch_up()
    if @is_read_stale { continue }
    if answer is not :unreadable { @unreadable_for = 0s }
    if answer is :found(text) { return text }
    if answer is :missing or @unreadable_for >= damaged_after { return none }

    on_refusal()
    refusals += 1
    pause = min(pause_step * refusals, damaged_after - @unreadable_for)
    if answer is :unreadable { @unreadable_for += pause }
    await sleep(pause)
  }
}
