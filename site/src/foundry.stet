// The page's state, and the things that the player can do to it.
import storage
import widgets/dialog
import ./backup { Backup }
import ./bell { Bell }
import ./casting { Ring }
import ./chime
import ./founder { Advice }
import ./history { History }
import ./molds { Mold }
import ./score { Wave }
import ./sound
import ./tones { Tone }
import ./tower { Move, Tower, may_replace, tower_in }
import ./wording

const cutting_time = 450ms

const backup_tries = 3
const retry_time = 250ms
const longest_wait = 10s
const damaged_after = 30s

const save_key = "bells"

// Older builds saved here. They'd drop the count of changes, so they can't share the newer save.
const older_key = "tower"
live older_save = storage.slot<Tower?>(older_key, none)

// This stands in while the browser has no tower that can be read.
var shown_tower = @older_save.value else Tower(new_seed())
live saved_tower = storage.slot(save_key, @shown_tower, on.outside_change: note_outside_change())
live saved_mold = storage.slot("mold", Mold.wren)

// After a crash the save may be behind its backup, so until that's been read, no bell is shown or
// saved. But a browser that won't give the backup mustn't stop the game.
pub var is_ready = false

// This is false again once the save is lost, since the bells that stand in for it may be stale.
var is_backup_read = false

// The save has changed since it was last compared with its backup.
var is_backup_due = true

// The player is told while the backup is refused or overdue.
var is_backup_withheld = false
var is_notice_dismissed = false
pub live shows_notice = @is_ready and @is_backup_withheld and not @is_notice_dismissed

// How often the save has been lost, or changed by another window.
var outside_changes = 0

// This adds up the pauses between failed reads of the backup's file. The clock would also count the
// time that the window slept, when the file may have been fine.
var unreadable_for = 0s

pub live tower = @saved_tower.value
pub live bell = @tower.bell(@saved_mold.value)
pub var chosen_ring: Ring = 0

// The picture starts its animation again whenever this goes up.
pub var strikes = 0

// Advice is kept with the bell that it was for, and is shown only until that changes. The founder
// pays no heed to the pencil.
var consultation: (Bell, Advice)? = none

pub live advice: Advice? = if @consultation is some((heard, said))
    and heard.is_same_but_for_plan(@bell) {
  said
} else {
  none
}

pub live is_cut_advised = @advice is some(said) and said.ring() is not none

// A bell as another window left it, if that stopped the last move in this one.
var overtaken: Bell? = none

pub live is_overtaken = @overtaken == @bell

// These aren't saved, since they belong to this window.
var histories = Map<Mold, History>()

pub live can_undo = @histories.get(@bell.mold)?.latest(@tower) is not none

fn forget_stale_histories() {
  @histories.retain((_, history) => history.is_current(@tower))
}

fn note_outside_change() {
  forget_stale_histories()
  @outside_changes += 1

  // The other window may have written a new file.
  @unreadable_for = 0s
  if @saved_tower.found is none { @is_backup_read = false }
}

pub fn dismiss_notice() { @is_notice_dismissed = true }

task look_for_bells { check_backup() }

// Bells are the player's once they're shown, so they're saved without waiting for a move, and again
// if the save is lost.
task keep_tower {
  run while @is_ready
  restart on @saved_tower.found,
    @saved_tower.is_unreadable,
    @saved_tower.has_failed,
    @is_backup_read

  @shown_tower = @tower

  // Another window may have saved a tower since this one looked.
  @saved_tower.read_again()
  if @saved_tower.is_unreadable { set_damaged_save_aside() }
  if @saved_tower.found is none { @saved_tower.set(@shown_tower) }

  // If this stayed, it would come back in place of a lost save, and undo the moves since.
  if @older_save.value is not none and not @saved_tower.has_failed {
    _ = Storage.set(:local, older_key, none)
  }

  check_backup()
}

fn check_backup() {
  @is_backup_due = true
  limit_wait()
  keep_backup()
}

action limit_wait() {
  skip if running

  await sleep(longest_wait)
  @is_backup_withheld = true
  @is_ready = true
}

action keep_backup() {
  skip if running

  while @is_backup_due {
    for _ in 0..backup_tries {
      if await back_up() { break }
      await sleep(retry_time)
    }
  }
}

// Leaves the later of the save and its backup in both. The backup is read every time, since a
// window can't know what it has slept through. Returns false if the browser won't write it.
fn back_up() -> Bool {
  kept = await read_backup()
  restore_tower(kept)
  limit_wait.stop()
  @is_ready = true
  @is_backup_read = true
  @is_backup_due = false
  @is_backup_withheld = false
  @is_notice_dismissed = false

  text = Storage.get(:local, save_key) else return true
  if @saved_tower.has_failed or text == kept or not may_replace(text, kept) { return true }
  await Backup.write(text) is :written
}

// Keeps asking until the browser says what the backup holds, or its file counts as damaged.
fn read_backup() -> Text? {
  var refusals = 0
  loop {
    changes_before = @outside_changes
    answer = await Backup.read()

    // If this window slept while it waited, the answer may be out of date.
    @saved_tower.read_again()
    if @outside_changes != changes_before { continue }
    if answer is not :unreadable { @unreadable_for = 0s }
    if answer is :found(text) { return text }
    if answer is :missing or @unreadable_for >= damaged_after { return none }

    refusals += 1
    @is_backup_withheld = true
    if refusals == backup_tries { @is_ready = true }
    pause = min(retry_time * refusals, damaged_after - @unreadable_for)
    if answer is :unreadable { @unreadable_for += pause }
    await sleep(pause)
  }
}

fn restore_tower(kept: Str?) {
  backup = tower_in(kept) else return
  if not @tower.yields_to(backup) { return }

  // Bells that aren't standing in for lost ones win a tie, and go on alone if they can't be saved.
  if @is_backup_read and (backup.changes == @tower.changes or @saved_tower.has_failed) { return }

  // A window that couldn't save hasn't heard of what other windows have saved since.
  if not may_replace(kept, Storage.get(:local, save_key)) { return }
  @saved_tower.set(backup)
  forget_stale_histories()
}

// A slot won't save its stand-in over text that it can't read. This moves the text to where the
// slot would put it at the first move.
fn set_damaged_save_aside() {
  is_copied = Storage.set(:local, "{save_key}.unread", Storage.get(:local, save_key))
  if is_copied { _ = Storage.set(:local, save_key, none) }
}

fn new_seed() -> Int { Random.below(1 << 40) }

fn apply(seen: Bell, move: Move) -> Bool {
  (before, is_done) = @saved_tower.change(it => (copy it, it.apply(seen, move)))
  after = copy @tower
  if is_done {
    @histories.get_or_insert(seen.mold, History(seen)).note(before, move, after)
  }

  note_outcome(seen, is_done)
  is_done
}

fn note_outcome(seen: Bell, is_done: Bool) {
  latest = @tower.bell(seen.mold)
  @overtaken = if is_done or latest == seen { none } else { latest }
}

pub fn choose_bell(mold: Mold) {
  cut.stop()
  turn_lathe_for_plan.stop()
  @saved_mold.set(mold)
  choose_ring(0)
  @strikes = 0
  @overtaken = none
}

pub fn choose_ring(ring: Ring) {
  // The advice makes way for any warning about the other ring.
  if ring != @chosen_ring { @consultation = none }
  @chosen_ring = ring
}

pub fn ask_founder() {
  said = founder.advise(@bell)
  if said.ring() is some(ring) { choose_ring(ring) }
  @consultation = (@bell, said)
}

// The last sound is damped first, since its old pitches would clash with the new ones.
fn listen_to(waves: [Wave]) {
  chime.silence()
  sound.play(waves)
}

pub fn strike() {
  @strikes += 1
  listen_to(score.struck(@bell))
}

pub fn hear_in_tune() { listen_to(score.in_tune(@bell.mold)) }

pub fn hear_plan() { listen_to(score.planned(@bell)) }

pub fn hear_alone(tone: Tone) { listen_to(score.alone(@bell, tone)) }

// Sounds the lathe, and strikes the bell when it stops.
fn turn_lathe() {
  chime.silence()
  sound.scrape(cutting_time)
  await sleep(cutting_time)
  strike()
}

// A double click takes only one cut.
pub action cut(ring: Ring) {
  skip if running for ring

  if apply(@bell, :cut(ring)) { await turn_lathe() }
}

pub fn name(tone: Tone, ring: Ring?) { _ = apply(@bell, :name(tone, ring)) }

pub fn pencil(ring: Ring) { _ = apply(@bell, :pencil(ring)) }

pub fn rub_out(ring: Ring) { _ = apply(@bell, :rub_out(ring)) }

pub fn rub_out_plan() { _ = apply(@bell, :rub_out_plan) }

pub fn undo() {
  history = @histories.get(@bell.mold) else return
  marks = history.latest(@tower) else return
  _ = apply(@bell, :restore(marks, history.left_at))
}

fn agrees_to_cut(seen: Bell) -> Bool {
  await dialog.confirm(
    "Take {seen.pencilled_count().with_noun("cut", "cuts")} from {seen.mold.label}?",
    detail: wording.plan_result(seen),
    accept: "Take the metal",
    decline: "Keep planning",
    is_destructive: true,
  )
}

// While a question is open, another window may change the bell or choose a different one. So this,
// `hang` and `recast` note the bell first, and go back to it after a yes.
pub action cut_plan() {
  skip if running

  seen = @bell
  if not await agrees_to_cut(seen) { return }
  if @bell.mold != seen.mold { choose_bell(seen.mold) }
  if not apply(seen, :cut_plan) { return }
  turn_lathe_for_plan()

  // The button that was pressed is now disabled.
  Window.focus("console")
}

// This is apart from `cut_plan`, so that choosing another bell can stop it.
action turn_lathe_for_plan() {
  restart if running

  await turn_lathe()
}

fn agrees_to_hang(seen: Bell) -> Bool {
  await dialog.confirm(
    "Hang {seen.mold.label} as it is?",
    detail: wording.unfinished_work(seen),
    accept: "Hang it anyway",
    decline: "Keep working",
  )
}

pub action hang() {
  skip if running

  seen = @bell
  if (seen.has_plan() or not seen.is_finished()) and not await agrees_to_hang(seen) { return }
  choose_bell(seen.mold)
  if not apply(seen, :hang) { return }
  strike()

  // The button that was pressed has gone, and on a phone the bell is scrolled out of sight.
  Window.focus("console")
  Window.scroll_into_view("picture")
}

fn agrees_to_melt(seen: Bell) -> Bool {
  await dialog.confirm(
    "Melt {seen.mold.label} down?",
    detail: "Its notebook and any stars go with it. The new bell's rings will respond differently.",
    accept: "Melt it down",
    decline: "Keep it",
    is_destructive: true,
  )
}

pub action recast() {
  skip if running

  seen = @bell
  if not await agrees_to_melt(seen) { return }
  choose_bell(seen.mold)

  seed = new_seed()
  is_done = @saved_tower.change(it => it.recast(seen, seed))
  note_outcome(seen, is_done)
  if is_done { strike() }
}
