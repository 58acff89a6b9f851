// The page beside a disk that's slow or refuses. Each test starts after a crash.
import test_tabs { css, open_blank_tab, open_tab, wait }
import ./disk { FakeDisk, open_after_crash }
import ./speaker { Speaker }
import ./tower { Move }
import ./visits { SilentSpeaker, cut_rings, has_notice, readings }

with test_tabs, Speaker = SilentSpeaker {}, Backup = FakeDisk {}

// The crash took this second cut from ring 4 out of the save.
const lost_cut: List<Move> = [:cut(3)]
const before_the_cut = "+32 +39 +47 +62 +51"
const after_the_cut = "+12 +35 +47 +62 +51"

test "no window shows or cuts a bell until the backup has been read" {
  key = each<Str?>("bells", "tower", none)
  tabs = [open_after_crash(lost_cut, health: :stalled, key: key), open_tab("/")]
  wait(7s)
  for tab in tabs {
    tab.press("c")
    expect tab.is_visible("Looking for your bells…") and tab.count(css("button, .cents")) == 0
  }

  expect Backup.write.calls.is_empty()
  Backup.health = :sound
  wait(1s)
  for tab in tabs { expect readings(tab) == after_the_cut }
}

test "a backup that's refused twice is still found before any bell is shown" {
  for _ in 0..2 { Backup.read.answer_next(:refused) }
  tab = open_after_crash(lost_cut)
  always(() => readings(tab) != before_the_cut and not has_notice(tab), () => wait(1s))
  expect readings(tab) == after_the_cut
}

test "the game goes on without a backup that's refused, and doesn't write over it" {
  for _ in 0..6 { Backup.read.answer_next(:refused) }
  tab = open_after_crash(lost_cut, key: none)
  wait(1s)
  cut_rings(tab, [1])
  expect tab.texts(css(".shaved")) == ["1"] and tab.stored(:local, "bells") is not none
  expect Backup.write.calls.is_empty()
  wait(4s)
  expect readings(tab) == after_the_cut
}

test "fresh bells that stand in for a refused backup come with a notice, until it's given" {
  for _ in 0..4 { Backup.read.answer_next(:refused) }
  tab = open_after_crash(lost_cut, key: none)
  wait(1s)
  expect has_notice(tab) and tab.count(css(".cents")) == 5
  wait(2s)
  expect not has_notice(tab) and readings(tab) == after_the_cut
}

test "an ordinary first visit has no notice" {
  tab = open_blank_tab()
  always(
    () => not has_notice(tab),
    () => {
      tab.visit("/")
      wait(11s)
    },
  )
}

test "a dismissed notice stays away, until the backup has been read and is withheld again" {
  for _ in 0..6 { Backup.read.answer_next(:refused) }
  tab = open_after_crash(lost_cut)
  wait(1s)
  tab.click("Dismiss")
  always(() => not has_notice(tab), () => wait(5s))
  expect readings(tab) == after_the_cut

  Backup.read.answer_next(:refused)
  tab.click("Cut ring 1")
  expect has_notice(tab)
}

test "the page waits ten seconds for the backup, and takes it if it comes later" {
  tab = open_after_crash(lost_cut, health: :stalled)
  wait(10s)
  expect readings(tab) == before_the_cut and Backup.write.calls.is_empty()
  Backup.health = :sound
  wait(1s)
  expect readings(tab) == after_the_cut
}

test "a backup that the browser refuses to write is tried again" {
  tab = open_after_crash(lost_cut)
  earlier = Backup.write.calls.size
  for _ in 0..2 { Backup.write.answer_next(:refused) }
  cut_rings(tab, [1])
  writes = Backup.write.calls[earlier..]
  expect writes.size == 3 and writes.all(call => call.args.text == tab.stored(:local, "bells"))
}

test "moves outlast a reload in a browser that never gives its backup" {
  tab = open_after_crash(lost_cut, health: :stalled)
  wait(10s)
  cut_rings(tab, [1])
  tab.reload()
  wait(10s)
  expect readings(tab) == "+32 +23 +47 +59 +51"
}
