// The keyboard's shortcuts.
import widgets/shortcuts { Command }
import ./casting { Ring, ring_count }
import ./foundry
import ./moves
import ./undo

type Order = choose(Ring) | cut | pencil | rub_out | undo | strike | hear_in_tune

const ring_keys = List.filled_by(ring_count, ring => Command {
  id: Order.choose(ring),
  label: "Choose ring {ring + 1}",
  keys: "{ring + 1}",
})

const tool_keys: List<Command<Order>> = [
  Command { id: :cut, label: "Cut it", keys: "c" },
  Command { id: :pencil, label: "Pencil a cut", keys: "p" },
  Command { id: :rub_out, label: "Rub one out", keys: "r" },
  Command { id: :undo, label: "Undo", keys: "u" },
  Command { id: :strike, label: "Strike", keys: "s" },
  Command { id: :hear_in_tune, label: "Hear it in tune", keys: "t" },
]

var listener = shortcuts.Listener()

pub fn press(event: KeyEvent) {
  // The only fields are the tones' lists, which would take a digit as a name. The listener keeps
  // these keys from one that's closed, and the browser gives one that's open all of its keys.
  order =
    @listener.press(KeyEvent { ..event, in_text_field: false }, ring_keys + tool_keys) else return

  // A key that's held down mustn't grind a ring away.
  if event.repeat { return }
  match order {
    :choose(ring) => foundry.choose_ring(ring)
    :cut => foundry.cut(foundry.chosen_ring)
    :pencil => moves.pencil(foundry.chosen_ring)
    :rub_out => moves.rub_out(foundry.chosen_ring)
    :undo => undo.take_back()
    :strike => foundry.strike()
    :hear_in_tune => foundry.hear_in_tune()
  }
}

pub view KeyList() {
  <p class="row" style.column-gap="1.25rem">
    <span><kbd>"1"</kbd>" to "<kbd>"8"</kbd>" Choose a ring"</span>
    for command in tool_keys key command.label {
      <span><shortcuts.KeyCaps keys={command.keys}/>" {command.label}"</span>
    }
  </p>
}
