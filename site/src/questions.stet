// The moves that ask for a yes first. While a question is open, another window may change the bell
// or choose a different one. So each move notes the bell before it asks, and goes back to it after
// a yes.
import widgets/dialog
import ./bell { Bell }
import ./foundry
import ./moves
import ./wording

fn agrees_to_cut(seen: Bell) -> Bool {
  await dialog.confirm(
    "Take {seen.pencilled_count().with_noun("cut", "cuts")} from {seen.mold.label}?",
    detail: wording.plan_result(seen),
    accept: "Take the metal",
    decline: "Keep planning",
    is_destructive: true,
  )
}

pub action cut_plan() {
  skip if running

  seen = foundry.bell
  if not await agrees_to_cut(seen) { return }

  // The work on this bell goes on, so the player keeps their place.
  foundry.return_to_bell(seen.mold)
  if not moves.apply(seen, :cut_plan) { return }
  foundry.turn_lathe_for_plan()

  // The button that was pressed is now disabled.
  Window.focus("console")
}

fn agrees_to_hang(seen: Bell) -> Bool {
  await dialog.confirm(
    "Hang {seen.mold.label} as it is?",
    detail: wording.unfinished_work(seen),
    accept: "Hang it anyway",
    decline: "Keep working",
  )
}

pub action hang() {
  skip if running

  seen = foundry.bell
  if (seen.has_plan() or not seen.is_finished()) and not await agrees_to_hang(seen) { return }

  // The work on this bell is over, so the lathe is stopped and cleared even if it's still there.
  foundry.choose_bell(seen.mold)
  if not moves.apply(seen, :hang) { return }
  foundry.strike()

  // The button that was pressed has gone, and on a phone the bell is scrolled out of sight.
  Window.focus("console")
  Window.scroll_into_view("picture")
}

fn agrees_to_melt(seen: Bell) -> Bool {
  await dialog.confirm(
    "Melt {seen.mold.label} down?",
    detail: "Its notebook and any stars go with it. The new bell's rings will respond differently.",
    accept: "Melt it down",
    decline: "Keep it",
    is_destructive: true,
  )
}

pub action recast() {
  skip if running

  seen = foundry.bell
  if not await agrees_to_melt(seen) { return }

  // The new bell starts on a clear lathe, as any that's just been chosen does.
  foundry.choose_bell(seen.mold)
  if moves.recast(seen) { foundry.strike() }
}
