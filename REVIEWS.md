# Reviews

## 2027-01-08, at 6f8dc62

One bug, which loses saved work. None was found in Undo, the pencil, the tuning or the founder.

### Bug: a window that wakes to a lost save destroys the good backup

**Input.** Wren is the tests' sample bell, with one cut from each ring (+26 +20 +30 +39 +24).

1. Open window A, and let it sleep. Either go to another page in it, so that Chromium keeps it for
   Back, or freeze it (`Page.setWebLifecycleState` in the DevTools protocol).
2. In window B, pencil rings 1, 3, 3, 4, 6, 8, 8, and cut the plan. Name rings 4, 1, 3, 8, 6, and hang
   the bell, for three stars. Wait 2.5 seconds, and close B.
3. Lose the save, and leave its backup alone. Either clear just the site's local storage, or set
   `localStorage.bells = "nonsense"` from another page of the site.
4. Wake A, by Back or by thawing it. Make no move. Close it, and open the page again.

**The right answer** is Wren hung with three stars, at 0 0 0 0 0. README.md says "If the save or its
backup is damaged, the other is used", and "A bell's metal changes only when you cut it or agree to
recast it". The backup was whole, and had the later moves. None of README.md's limits covers this.

**What it did.** Wren was back on the lathe at +26 +20 +30 +39 +24, with seven cuts' metal put back, and
no names or stars. The backup no longer had them either. That happened with both kinds of sleep and
both kinds of loss. With A closed or awake, the same steps kept the three stars.

### For the owner to decide

README.md names each of these gaps. Each was tried, and could cost a player some work.

- **A cut can end Undo for unrelated slips** (README.md's open question). Rub out a plan by mistake,
  pencil ring 1 and cut it: Undo is disabled, and the plan is gone. Or name a ring, pencil ring 5 seven
  times, rub out the plan and cut ring 5: Undo is disabled, for the name too.
- **A refused backup can cost every bell.** After a cut and a killed browser, with IndexedDB refusing,
  the page showed fresh bells. Two cuts on those outnumbered the backup's one move, so they replaced
  the player's bells once it could be read.
- **A window on the build before the pencil rubs out every plan.** Naming a ring on Robin there emptied
  Wren's plan in a new window, and Undo couldn't bring it back.
- **Two windows that move in the same millisecond lose a move,** and neither says so. That was 20 tries
  of 20, by a script. One player could hardly do it by hand.
- **A window whose save failed stays on its own,** if another window has saved since. Its cuts were gone
  after a reload, though there was room again by then. The other window's were safe.

### What was tried

All of it was on the built page, in Chromium. Nobody listened to it, and its sound wasn't measured again.

- 3,020 random steps in two windows, on bells that the page cast, against a model written from
  README.md. The readings, plans, names, Undo and stars all agreed. So did 281 of the founder's answers,
  against a search of every way to cut.
- U with Caps Lock, in an open and a closed list, and on the bells' tabs. The keys under each question
  and the rules. Enter and Space held on Cut, Undo, Hang, Recast and Cut the plan.
- Double clicks and taps where a question's yes lies over another button, on a desk and on phones. None
  got through. A second tap 0.6 seconds after "Take the metal" does press Hang, at 390 by 800.
- Undo after Back, after a move that the window missed, with storage really full, and after the site's
  data was cleared. A browser killed two seconds after some 300 quick moves lost none.
- The real builds from before Undo and before the pencil, beside this one. A window that slept through
  the former's change and its reversal still offers Undo, as README.md says.
- The sample bell and its look-alike have the same markup after a cut, pencilling and undoing.
