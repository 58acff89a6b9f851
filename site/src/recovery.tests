// A window that sleeps through other windows' moves, beside a save that's lost and a disk that
// fails.
import test_tabs { BrowserTab, css, open_blank_tab, open_tab, wait }
import ./backup { Backup }
import ./disk { FakeDisk, Health, first_save, moves_in, open_after_crash, open_saved }
import ./elsewhere { after_moves }
import ./samples { sample, trial_cuts }
import ./speaker { Speaker }
import ./tower { Move, tower_in }
import ./visits {
  SilentSpeaker, cut_rings, has_notice, hum_list, names, no_names, open_with, readings,
}

with test_tabs, Speaker = SilentSpeaker {}, Backup = FakeDisk {}

// Each move names the next ring for the hum, so that the page shows how many its save has had.
fn namings(count: Int) -> List<Move> { List.filled_by(count, i => Move.name(:hum, i % 8)) }

fn numbered_save(count: Int) -> Text { after_moves(first_save(), namings(count)) }

type Step =
  | move
  | other_window_moves
  | lose_save(is_garbled: Bool)
  | stand_in_is_saved
  | set_disk(Health)
  | reload

// Each step says whether the window is awake to hear of it.
type Visit = List<(Bool, Step)> where it.size <= 6

fn take_step(tab: BrowserTab, step: Step, is_heard: Bool) {
  saved = tab.stored(:local, "bells")
  match step {
    :move => if tab.count(css(".figure")) > 0 { tab.click("Ring 4 lowers the hum by 20") }
    :other_window_moves => {
      // It goes on from the later of the save and its backup.
      later = numbered_save(max(0, max(moves_in(saved), moves_in(Backup.text))) + 2)
      Backup.text = later
      tab.store(:local, "bells", later, is_heard: is_heard)
    }
    :lose_save(is_garbled) =>
      tab.store(:local, "bells", if is_garbled { "nonsense" } else { none }, is_heard: is_heard)

    // The save was lost, and a window that had slept since the start has saved its own bells.
    :stand_in_is_saved => tab.store(:local, "bells", first_save(), is_heard: is_heard)
    :set_disk(health) => Backup.health = health
    :reload => tab.reload()
  }
}

test "a move on a save that was lost unheard doesn't beat a backup with as many moves, or more" {
  tab = open_saved()
  later = numbered_save(each(1, 2))
  Backup.text = later
  tab.store(:local, "bells", none, is_heard: false)
  tab.click("Ring 4 lowers the hum by 20")
  expect Backup.text == later and tab.stored(:local, "bells") == later
}

test "a window whose own bells are later than the backup's keeps them when the save is lost" {
  tab = open_saved()
  for _ in 0..3 { tab.click("Ring 4 lowers the hum by 20") }
  own = tab.stored(:local, "bells")
  Backup.text = numbered_save(2)
  tab.store(:local, "bells", none)
  expect names(tab) == "4 0 0 0 0" and tab.stored(:local, "bells") == own and Backup.text == own
}

test "a window whose bells have been checked keeps them in a tie with the backup" {
  tab = open_saved()
  Backup.text = numbered_save(1)
  tab.click("Ring 4 lowers the hum by 20")
  expect names(tab) == "4 0 0 0 0" and Backup.text == tab.stored(:local, "bells")
}

test "an answer from before the window slept isn't trusted" {
  tab = open_saved()
  Backup.health = :stalled
  tab.click("Ring 4 lowers the hum by 20")
  Backup.text = numbered_save(5)
  tab.store(:local, "bells", none, is_heard: false)
  Backup.read.answer_next(:found(first_save()))
  Backup.health = :sound
  wait(1s)
  expect names(tab) == "5 0 0 0 0" and not Backup.has_lost_moves
}

test "a window that couldn't save doesn't put a late backup over another window's later save" {
  Backup.text = numbered_save(2)
  Backup.health = :refusing
  tab = open_blank_tab()
  tab.set_storage_full(true)
  tab.visit("/")
  wait(1s)
  tab.set_storage_full(false)
  tab.store(:local, "bells", numbered_save(5))
  Backup.health = :sound
  wait(2s)
  expect tab.stored(:local, "bells") == numbered_save(5)
}

test "a window that couldn't save stays on its own, though another has backed up more moves" {
  tab = open_saved()
  tab.set_storage_full(true)
  tab.click("Ring 4 lowers the hum by 20")
  tab.set_storage_full(false)
  later = numbered_save(5)
  Backup.text = later
  tab.store(:local, "bells", later)
  tab.click("Ring 4 lowers the prime by 4")
  expect names(tab) == "4 4 0 0 0" and tab.stored(:local, "bells") == later and Backup.text == later
}

test "a file is taken if it can be read within thirty seconds of a visit" {
  tab = open_after_crash(namings(5), health: :unreadable)
  for _ in 0..each(0, 2) {
    wait(29s)
    tab.reload()
  }

  wait(29s)
  expect names(tab) == no_names
  Backup.health = :sound
  wait(1s)
  expect names(tab) == "5 0 0 0 0" and Backup.write.calls.is_empty()
}

test "a file counts as damaged after thirty seconds, though moves are made, and is replaced" {
  tab = open_after_crash(namings(5), health: :unreadable)
  wait(20s)
  tab.click("Ring 4 lowers the hum by 20")
  wait(9s)
  expect Backup.write.calls.is_empty() and has_notice(tab)
  wait(1s)
  expect Backup.text == tab.stored(:local, "bells") and not has_notice(tab)

  // The next move doesn't wait again, even if the new file is no better.
  tab.click("Ring 4 lowers the hum by 20")
  expect Backup.text == tab.stored(:local, "bells") and moves_in(Backup.text) == 2
}

test "a backup that's only refused or stalled never counts as damaged" {
  tab = open_after_crash(namings(5), health: each<Health>(:refusing, :stalled))
  wait(1m)
  Backup.health = :unreadable
  wait(25s)
  Backup.health = :sound
  wait(10s)
  expect names(tab) == "5 0 0 0 0" and Backup.write.calls.is_empty()
}

test "another window's new file gets thirty seconds of its own" {
  tab = open_after_crash(namings(5), health: :unreadable)
  wait(each(29s, 31s))
  Backup.text = numbered_save(7)
  tab.store(:local, "bells", none)
  wait(25s)
  Backup.health = :sound
  wait(10s)
  expect names(tab) == "7 0 0 0 0"
}

test "there's a notice whenever bells are shown and the backup is withheld, and only then" {
  tab = open_saved()
  health = Health.all[each(0..Health.all.size)]
  Backup.health = health
  steps = each<List<Step>>(
    [:reload],
    [:lose_save(false), :reload],
    [:lose_save(false)],
    [:lose_save(true)],
    [:move],
    [:other_window_moves],
  )
  for step in steps { take_step(tab, step, true) }
  wait(if health == :stalled { 10s } else { 1s })
  expect tab.count(css(".cents")) == 5 and has_notice(tab) == (health != :sound)

  Backup.health = :sound
  wait(2s)
  expect not has_notice(tab)
}

test "a write that's always refused is tried three times, and the next move is backed up" {
  tab = open_with(sample(trial_cuts))
  earlier = Backup.write.calls.size
  Backup.refuses_writes = true
  always(
    () => not has_notice(tab),
    () => {
      cut_rings(tab, [1])
      wait(1m)
    },
  )
  expect Backup.write.calls.size == earlier + 3 and readings(tab) == "+26 +4 +30 +36 +24"

  Backup.refuses_writes = false
  cut_rings(tab, [3])
  wait(2s)
  tab.close()
  next = open_blank_tab()
  next.store(:local, "bells", none)
  next.visit("/")
  expect readings(next) == "+26 +4 +16 +36 +23"
}

test "a notice is dismissed in one window alone, and comes back at a reload" {
  first = open_with(sample(trial_cuts))
  Backup.health = :refusing
  first.reload()
  second = open_tab("/")
  wait(1s)
  first.click("Dismiss")
  cut_rings(first, [1])
  expect not has_notice(first)
  expect has_notice(second) and readings(second) == "+26 +4 +30 +36 +24"

  first.reload()
  wait(1s)
  expect has_notice(first)
}

test "no bells in the save or its backup are replaced by bells with fewer moves" (visit: Visit) {
  set_time_limit(120s)
  tab = open_saved()
  for (is_heard, step) in visit {
    before = moves_in(tab.stored(:local, "bells"))
    take_step(tab, step, is_heard)
    wait(1s)
    if step is not :lose_save(_) | :stand_in_is_saved {
      expect moves_in(tab.stored(:local, "bells")) >= before
    }

    expect not Backup.has_lost_moves
    if Backup.is_withheld and tab.count(css(".cents")) > 0 { expect has_notice(tab) }
  }

  // Once the disk is sound and the window wakes to a lost save, it has the latest bells.
  Backup.health = :sound
  wait(3s)
  latest = moves_in(Backup.text)
  tab.store(:local, "bells", "lost")
  wait(1s)
  saved = tab.stored(:local, "bells")
  expect moves_in(saved) >= latest and Backup.text == saved and not Backup.has_lost_moves
  expect not has_notice(tab)

  named = tower_in(saved)?.bell(:wren).guess(:hum)
  expect tab.value(hum_list) == "{named.map(ring => ring + 1) else 0}"
}
