# Reviews

## 2027-01-08, at 6f8dc62

One bug, which loses saved work. None was found in Undo, the pencil, the tuning or the founder.

### Bug: a window that wakes to a lost save destroys the good backup

**Input.** Wren is the tests' sample bell, with one cut from each ring (+26 +20 +30 +39 +24).

1. Open window A, and let it sleep. Either go to another page in it, so that Chromium keeps it for
   Back, or freeze it (`Page.setWebLifecycleState` in the DevTools protocol).
2. In window B, pencil rings 1, 3, 3, 4, 6, 8, 8, and cut the plan. Name rings 4, 1, 3, 8, 6, and hang
   the bell, for three stars. Wait 2.5 seconds, and close B.
3. Lose the save, and leave its backup alone. Either clear just the site's local storage, or set
   `localStorage.bells = "nonsense"` from another page of the site.
4. Wake A, by Back or by thawing it. Make no move. Close it, and open the page again.

**The right answer** is Wren hung with three stars, at 0 0 0 0 0. README.md says "If the save or its
backup is damaged, the other is used", and "A bell's metal changes only when you cut it or agree to
recast it". The backup was whole, and had the later moves. None of README.md's limits covers this.

**What it did.** Wren was back on the lathe at +26 +20 +30 +39 +24, with seven cuts' metal put back, and
no names or stars. The backup no longer had them either. That happened with both kinds of sleep and
both kinds of loss. With A closed or awake, the same steps kept the three stars.

### For the owner to decide

README.md names each of these gaps. Each was tried, and could cost a player some work.

- **A cut can end Undo for unrelated slips** (README.md's open question). Rub out a plan by mistake,
  pencil ring 1 and cut it: Undo is disabled, and the plan is gone. Or name a ring, pencil ring 5 seven
  times, rub out the plan and cut ring 5: Undo is disabled, for the name too.
- **A refused backup can cost every bell.** After a cut and a killed browser, with IndexedDB refusing,
  the page showed fresh bells. Two cuts on those outnumbered the backup's one move, so they replaced
  the player's bells once it could be read.
- **A window on the build before the pencil rubs out every plan.** Naming a ring on Robin there emptied
  Wren's plan in a new window, and Undo couldn't bring it back.
- **Two windows that move in the same millisecond lose a move,** and neither says so. That was 20 tries
  of 20, by a script. One player could hardly do it by hand.
- **A window whose save failed stays on its own,** if another window has saved since. Its cuts were gone
  after a reload, though there was room again by then. The other window's were safe.

### What was tried

All of it was on the built page, in Chromium. Nobody listened to it, and its sound wasn't measured again.

- 3,020 random steps in two windows, on bells that the page cast, against a model written from
  README.md. The readings, plans, names, Undo and stars all agreed. So did 281 of the founder's answers,
  against a search of every way to cut.
- U with Caps Lock, in an open and a closed list, and on the bells' tabs. The keys under each question
  and the rules. Enter and Space held on Cut, Undo, Hang, Recast and Cut the plan.
- Double clicks and taps where a question's yes lies over another button, on a desk and on phones. None
  got through. A second tap 0.6 seconds after "Take the metal" does press Hang, at 390 by 800.
- Undo after Back, after a move that the window missed, with storage really full, and after the site's
  data was cleared. A browser killed two seconds after some 300 quick moves lost none.
- The real builds from before Undo and before the pencil, beside this one. A window that slept through
  the former's change and its reversal still offers Undo, as README.md says.
- The sample bell and its look-alike have the same markup after a cut, pencilling and undoing.

## 2027-01-08, a second look, at 5d8d0d7

Two more bugs: one loses saved work, and one shows wrong figures. The code hasn't changed since the
review above, so its bug and its list for the owner still stand.

### Bug: one failed read of the backup's file destroys the good backup

**Input.** Wren is the sample bell, with one cut from each ring (+26 +20 +30 +39 +24), from an earlier visit.

1. Open the page, press Mute, and wait seven seconds. Chromium then won't write local storage to disk
   again for a while, as in ordinary play.
2. Pencil rings 1, 3, 3, 4, 6, 8, 8, and cut the plan. Name rings 4, 1, 3, 8, 6, and hang the bell, for
   three stars. Kill the browser three seconds later.
3. Open the page while the backup's file briefly can't be read, as if another program had it locked.
   Either rename the file in the profile's `IndexedDB/*.blob` folder, and put it back 0.2 seconds after
   the page draws, or have that file's first `Blob.arrayBuffer()` reject with a `NotReadableError`.
4. Make no move. Wait three seconds, and reload.

**The right answer** is Wren hung with three stars, at 0 0 0 0 0. The backup was whole, and a second
try would have read it. README.md says that such moves outlast a killed browser. It allows older bells
only after three refusals or ten seconds, and even then the page "keeps asking, and takes the backup
when that comes".

**What it did.** It showed Wren on the lathe at +26 +20 +30 +39 +24, with seven cuts' metal put back and
no stars, and gave no warning. It wrote that over the backup, whose count of changes went from 15 to 1.
That was four tries of four, two by each way. After a crash on a first visit, fresh bells took the
player's place. With no fault, or with one refusal to open IndexedDB, the same steps kept the stars.

It takes both a crash and a failed read, so it should be rare. I made the read fail, and never saw it
fail by itself. Unlike the bug above, it needs no second window.

### Bug: with large text on a phone, the notebook shows wrong figures

**Input.** The same bell, at 390 by 800 with touch, and with Chromium's font size at "Very large" (24
pixels). Circle rings 4, 1, 3, 8, 6. A window 260 wide with ordinary text does the same, which is that
phone at 150% zoom.

**The right answer** is −20 for ring 4's hum, −22 for ring 6's nominal and −18 for ring 8's quint, with
the names in the five lists. README.md says that "the notebook records how many cents each tone fell".
It promises nothing about large text, but its limits don't leave that out either.

**What it did.** Those figures lost their last digit, and read −2, −2 and −1, with no sign that there was
more. One-digit figures were cut in half, and all five lists looked empty. The player names rings and
plans cuts by these figures. With ordinary text, they were whole at 320 and 360 wide.

### For the owner to decide

- **After a pick in a tone's list, the ring keys change that name.** Pick ring 4 for the hum, and then
  press 3 and C to cut ring 3. The hum is now named ring 3, and nothing is cut. README.md says only that
  the other keys don't work there. U takes it back, if the player notices.
- **On a small phone, Cut appears just where "On to Robin" was.** At 375 by 667, scrolled 50 pixels down,
  second taps at up to 0.35 seconds were dropped. One at 0.6 seconds cut ring 1, and took a true Robin
  flat. A comment in lathe.stet says that the two are far apart.
- **In forced colors, the gauges have no needles,** and every figure has a circle. The readings are right.
- **P, U and C do nothing on a Russian keyboard layout.**

### What was tried

All of it was on the released page, in Chromium. Nobody listened to it, and no real phone was used.

- A whole game by touch, on five bells that the page cast: 100 cuts on the founder's word won 15 stars.
  Her slowest answer took 27 ms, with the processor slowed four times.
- The live speaker, which the tests only render offline: the chime's 19 strokes, Mute in the middle of
  it, and sound after Back and after a suspension. 600 strikes left no load behind. It kept up with
  five strikes a second, and nearly filled its thread at eight.
- Fourteen kinds of damaged save beside a good backup, and a damaged choice of bell, Mute and older
  save. Storage blocked in the browser's settings. None lost a bell or stopped the game.
- A kill after the site's data was cleared under an open page, and four windows opened at once after
  a kill. Stop, reload and leaving at nine moments while the page looked for its backup. None lost a move.
- Back without the cached page, which might have refilled the lists with another bell's names. It didn't.
- Double presses on "To the lathe", and presses beside a question, at 18 sizes. None reached Cut.
- That each control can be reached at twelve sizes, from 320 by 256 up. With ordinary text, all can.
  Keys with Ctrl, Alt, Meta and Shift, and on the number pad.
