// The record of what each ring's cut did, where the player names the ring that governs each tone.
import fields
import icons { Icon }
import extra/data_table
import ./bell { Bell }
import ./casting { Ring, ring_count }
import ./dial { signed }
import ./foundry
import ./moves
import ./tones { Tone }

data Line { ring: Ring }
Line is fields.Fields

pub view Notebook(bell: Bell) {
  // The rows stay in the order of the rings in the picture, so no column sorts.
  live columns = [data_table.column("ring", "Ring", sortable: false)]
    + Tone.all.map(tone => data_table.column(tone.name, tone.label, has_data: false))
  live lines = List.filled_by(ring_count, ring => Line { ring })
  live table = data_table.table(@lines, line => "{line.ring}", @columns)

  <div class="notebook">
    <hgroup>
      <h2>"Notebook"</h2>
      <p>"What one cut does. Circle the ring that moves each tone most."</p>
    </hgroup>
    // The table never scrolls, and may be taller than a phone has room for, so Tab skips its box.
    <data_table.Table table={@table} label="Notebook" cards={false} class="pages" tabindex="-1">
      view cell(line, field) {
        if Tone.from_name(field) is some(tone) {
          <Figure bell={bell} ring={line.ring} tone={tone}/>
        } else {
          <div class="margin">
            <RingButton bell={bell} ring={line.ring}/>
            if not bell.is_hung { <Pencil bell={bell} ring={line.ring}/> }
          </div>
        }
      }
    </data_table.Table>
    <div class="guesses">
      <span>"Governing ring"</span>
      for tone in Tone.all {
        if bell.answer(tone) is some(answer) {
          <Answer answer={answer} guess={bell.guess(tone)}/>
        } else {
          <Guess bell={bell} tone={tone}/>
        }
      }
    </div>
  </div>
}

view RingButton(bell: Bell, ring: Ring) {
  <button
    class="plain ring"
    aria-pressed={ring == foundry.chosen_ring}
    on.click={foundry.choose_ring(ring)}
  >
    <b>"{ring + 1}"</b>
    " "
    <span>
      <span class="depth">{Int(bell.depths[ring]).with_noun("cut", "cuts")}</span>
      if bell.spare(ring) is some(spare) {
        <span class="spare wide-only">" · cast with {spare} spare"</span>
      }
    </span>
  </button>
}

view Pencil(bell: Bell, ring: Ring) {
  cuts = bell.plan[ring]

  <div class="pencil" role="group" aria-label="Ring {ring + 1}'s pencilled cuts">
    <button
      class="plain"
      aria-label="Rub out a cut from ring {ring + 1}"
      disabled={cuts == 0}
      on.click={moves.rub_out(ring)}
    >
      <Icon name={icons.eraser}/>
    </button>
    <span class="pencilled" class.blank={cuts == 0}>"{cuts}"</span>
    <button
      class="plain"
      aria-label="Pencil a cut from ring {ring + 1}"
      disabled={not bell.can_pencil(ring)}
      on.click={moves.pencil(ring)}
    >
      <Icon name={icons.pencil}/>
    </button>
  </div>
}

view Figure(bell: Bell, ring: Ring, tone: Tone) {
  is_named = bell.guess(tone) == ring

  if bell.measured(ring, tone) is some(drop) {
    <button
      class="plain figure tone-{tone.name}"
      class.unmoved={drop == 0}
      class.governor={bell.answer(tone) == ring}
      disabled={bell.is_hung}
      aria-label="Ring {ring + 1} lowers the {tone.name} by {drop}"
      aria-pressed={is_named}
      on.click={moves.name(tone, if is_named { none } else { ring })}
    >
      {signed(-drop)}
    </button>
  } else {
    <span class="figure unmoved">"?"</span>
  }
}

view Guess(bell: Bell, tone: Tone) {
  <select
    class="tone-{tone.name}"
    aria-label="The ring that governs the {tone.name}"
    value={bell.guess(tone).map(ring => ring + 1) else 0}
    on.change={moves.name(tone, Ring.of(value - 1))}
  >
    <option value="0">"?"</option>
    for number in 1..=ring_count {
      <option value={number}>"{number}"</option>
    }
  </select>
}

view Answer(answer: Ring, guess: Ring?) {
  <b class="answer" class.right={guess == answer}>
    match guess {
      some(ring) if ring == answer => "{answer + 1} ✓"
      some(ring) => "{answer + 1}, not {ring + 1}"
      none => "{answer + 1}"
    }
  </b>
}
